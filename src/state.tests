// These tests break each rule in `State.rules` on purpose. The routes never do, so nothing else
// would notice if a rule were weakened or removed.
import ./access { Role }
import ./lab { Assay }

const assay = Assay { dilution_limit: 2, pooled_draw_ul: 10, individual_draw_ul: 50 }
const settings = Settings { expected_rate: 0.01, assay }

// Returns whether the rules let this person make this edit.
fn is_allowed(before: State, user_id: Str, role: Role, make_edit: fn(edit State)) -> Bool {
  var after = copy before, tx = saved_state.fake_tx(user_id, Moment.epoch(), role.rank)
  make_edit(edit after)
  saved_state.run_rules(before, after, edit tx)
  tx.broken_rule is none
}

test "only the veterinarian changes the settings" {
  role = each(Role.all)
  allowed = is_allowed(State {}, "ann", role, state => state.settings = settings)
  expect allowed == (role == :veterinarian)
}
