// The routes by which the veterinarian decides who is a rancher or a technician.
import error
import json { Json }
import server/http { Request, Response, SignedIn, Staff }
import server/members { Member }
import server/verbs { Verbs }
import ./access { Role }
import ./state { database }

pub fn add_routes(edit router: http.Router<Text>) {
  router.read("GET /me", show_caller)
  router.read("GET /people", list)
  router.write("PUT /people/:id/role", set_role)
}

data Person is Json { id: Text, name: Text, role: Role }

fn person(member: Member) -> Person {
  Person { id: member.id, name: member.name, role: access.role_at(member.role) }
}

fn show_caller(caller: SignedIn<Text>) -> Person {
  person(error.found(database.members().get(caller.id)))
}

data Cursor is http.Query { from: Text = "" }
data People is Json { people: List<Person>, next: Text? }

fn list(_: Staff<Text>, cursor: Cursor) -> People {
  page = database.members().list(cursor.from, limit: 200)
  People { people: page.items.map(person), next: page.next }
}

data NewRole is Json { role: Role }

fn set_role(vet: Staff<Text>, request: Request, id: Str, new: NewRole) -> Response {
  // One veterinarian can't demote another, so a slip here could never be undone.
  error.check(new.role != :veterinarian, "a veterinarian is added when the server starts")

  database.write(request, vet, (_, tx) => {
    members.set_role(edit tx, id, new.role.rank, members.as_staff(vet), database)
    tx.withhold_stored_responses(id)
    http.json_of(200, person(error.found(tx.members.get(id))))
  })
}
