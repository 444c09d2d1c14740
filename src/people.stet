// The routes by which the veterinarian decides who is a rancher or a technician, and replaces a
// lost password.
import error
import json { Json }
import unicode
import server/account
import server/http { Request, Response, SignedIn, Staff }
import server/members { Member }
import server/verbs { Verbs }
import ./access { Role }
import ./paging { Cursor }
import ./state { database }

pub fn add_routes(edit router: http.Router<Text>) {
  router.read("GET /me", show_caller)
  router.read("GET /people", list)
  router.write("PUT /people/:id/role", set_role)
  router.with(members.slow, group => group.write("PUT /people/:id/password", set_password))
}

data Person is Json { id: Text, name: Text, role: Role }

fn person(member: Member) -> Person {
  Person { id: member.id, name: member.name, role: access.role_at(member.role) }
}

fn show_caller(caller: SignedIn<Text>) -> Person {
  person(error.found(database.members().get(caller.id)))
}

data People is Json { people: List<Person>, next: Text? }

fn list(_: Staff<Text>, cursor: Cursor) -> People {
  page = database.members().list(cursor.from, limit: 200)
  People { people: page.items.map(person), next: page.next }
}

data NewRole is Json { role: Role }

fn set_role(vet: Staff<Text>, request: Request, id: Str, new: NewRole) -> Response {
  // One veterinarian can't demote another, so a slip here could never be undone.
  error.check(new.role != :veterinarian, "a veterinarian is added when the server starts")

  database.write(request, vet, (_, tx) => {
    members.set_role(edit tx, id, new.role.rank, members.as_staff(vet), database)
    tx.withhold_stored_responses(id)
    http.json_of(200, person(error.found(tx.members.get(id))))
  })
}

fn set_password(vet: Staff<Text>, request: Request, id: Str) -> Response {
  _ = account.password_in(request, "new_password")  // This refuses a missing one as joining does.
  password = account.text_in(request, "new_password")
  hash = members.hash_password(password, database)

  database.write(request, vet, (_, tx) => {
    // `as_staff` doesn't cover a veterinarian's account, even the caller's own.
    members.set_password(edit tx, id, hash, members.as_staff(vet), database)
    member = error.found(tx.members.get(id))

    // Joining has this rule too, and `hash_password` checks only the others.
    if unicode.name_key(password) == unicode.name_key(member.name) {
      fail error.bad_request("the password can't be their name", code: "bad_password")
    }

    http.json_of(200, person(member))
  })
}
