// Who may do what. The veterinarian's routes take an `http.Staff`, and the others ask here.
import error
import json
import server/http { SignedIn, Staff }
import server/private_rows { Private, Reader }
import server/saved_state { Tx }
import ./state { Animal, State }

// A role's rank is the number that the accounts library keeps for it. Here a higher rank doesn't
// include the lower ones.
pub table Role | rank: Int {
  visitor      | 0
  rancher      | 1
  technician   | 2
  veterinarian | 3
}

pub Role is json.Json

pub fn role_at(rank: Int) -> Role {
  Role.all.first_where(role => role.rank == rank) else panic("only a Role's rank is ever saved")
}

pub fn check_role(rank: Int, needed: Role) {
  claim succeeds == (rank == needed.rank)

  if rank != needed.rank { fail error.forbidden(code: "not_allowed") }
}

pub fn check_admitted(rank: Int) {
  if rank != Role.rancher.rank { check_lab_staff(rank) }
}

pub fn check_lab_staff(rank: Int) {
  if rank != Role.veterinarian.rank { check_role(rank, :technician) }
}

// A rancher who is signed in. They can look inside their own animals' rows, and no others.
pub check Rancher { reader: Reader }

pub fn rancher_for(caller: SignedIn<Text>) -> Rancher {
  claim if succeeds { result.reader.owner == caller.id }

  check_role(caller.role, :rancher)
  Rancher { reader: private_rows.read_as(caller.id) }
}

pub fn rancher_of_change(tx: Tx) -> Rancher {
  claim if succeeds { result.reader.owner == tx.user_id }

  check_role(tx.role, :rancher)
  Rancher { reader: private_rows.read_as(tx.user_id) }
}

pub fn Rancher.id(self) -> Str { @reader.owner }

pub fn Rancher.read(self, stored: Private<Animal>) -> Animal? {
  claim if result is not none { stored.owner == @reader.owner }

  stored.read(@reader)
}

// Another rancher's label gets the same refusal as one that was never given out.
pub fn Rancher.check_has_label(self, state: State, label: Str) {
  is_own = state.animals.find(it => it.label, label) is some((_, stored)) and stored.owner == @id()
  if not is_own { fail error.not_found() }
}

pub fn read_as_vet(vet: Staff<Text>, stored: Private<Animal>) -> Animal {
  claim if succeeds { vet.role == Role.veterinarian.rank }

  check_role(vet.role, :veterinarian)
  stored.read(private_rows.read_as(stored.owner)) else panic("that's the row's own owner")
}
