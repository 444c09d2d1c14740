// The stored data, and the rules that every change to it has to follow.
import server/saved_state { Tx }
import server/store
import ./access
import ./lab { Settings }

pub type State { pub settings: Settings? = none }
pub State is store.Tables

pub const database = saved_state.Database<State>.new()

pub State is saved_state.Stored {
  keeps_members = true

  // This runs after every change, whichever route made it. If a rule is broken, nothing is saved.
  fn rules(before: State, after: State, edit tx: Tx) {
    State { settings } = after  // A new table won't compile until it's listed here.
    role = access.role_at(tx.role)

    tx.guard_rule(
      "only the veterinarian changes the settings",
      settings == before.settings or role == :veterinarian,
    )
  }
}
