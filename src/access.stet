// Who may do what. Handlers don't test the caller themselves.
import error
import json
import server/saved_state { Tx }

// A role's rank is the number that the accounts library keeps for it. Here a higher rank doesn't
// include the lower ones.
pub table Role | rank: Int {
  visitor      | 0
  rancher      | 1
  technician   | 2
  veterinarian | 3
}

pub Role is json.Json

pub fn role_at(rank: Int) -> Role {
  Role.all.first_where(role => role.rank == rank) else panic("only a Role's rank is ever saved")
}

pub type Action = manage

table may(role: Role, action: Action) -> Bool {
  :veterinarian | :manage => true
  _             | _       => false
}

pub fn permit_change(tx: Tx, action: Action) {
  if not may(role_at(tx.role), action) { fail error.forbidden(code: "not_allowed") }
}
