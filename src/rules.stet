// The rules that every change to the stored data has to follow, whichever route made it. If one is
// broken, nothing is saved. Each file in rules/ begins with a list of its rules, of three kinds:
// - `guard_rule` is only checked, on every write.
// - `keeps_rule` is checked too, and its `proved require` shows that no route can break it.
// - One that's under `not tx.skips_proof` is only proved. Tests that break a rule on purpose skip
//   those, and package.stet doesn't let a route.
part of state

pub State is saved_state.Stored {
  keeps_members = true

  // Keep a `proved require` in this function, or those in the lists won't be passed on to routes.
  fn rules(before: State, after: State, edit tx: Tx) {
    // A new table won't compile until it's listed here.
    State { settings, animals: _, waiting: _, batches: _, expected: _, rejected: _ } = after
    role = access.role_at(tx.role)

    set_by_vet = settings == before.settings or role == :veterinarian
    kept_set_by_vet = tx.keeps_rule("only the veterinarian changes the settings", set_by_vet)
    proved require kept_set_by_vet

    rules_on_animals(before, after, role, edit tx)
    rules_on_tubes(before, after, role, edit tx)
    rules_on_jobs(before, after, role, edit tx)
  }
}
