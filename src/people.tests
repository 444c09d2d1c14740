import server/scenarios
import ./scenes { admit, give_role, id_of, log_in, sign_up, with_server }

with scenarios

test "someone who joins is a visitor until the veterinarian gives them a role" {
  with_server(() => {
    (vet, ann) = (log_in("vet"), sign_up("ann"))
    expect ann.get("/me").text_at("role") == "visitor"
    expect vet.get("/people").text_at("people.1.name") == "ann"

    for role in ["rancher", "technician", "visitor"] {
      expect give_role(vet, ann, role).status() == 200
      expect ann.get("/me").text_at("role") == role
    }
  })
}

test "nobody else gives a role or sees who has one" {
  with_server(() => {
    ann = admit("ann", each("visitor", "rancher", "technician"))
    expect give_role(ann, ann, "technician").status() == 403
    expect ann.get("/people").status() == 403
  })
}

test "a request can't make or demote a veterinarian" {
  with_server(() => {
    vet = log_in("vet")
    expect give_role(vet, sign_up("ann"), "veterinarian").status() == 400
    expect give_role(vet, vet, "rancher").status() == 403
    expect vet.put("/people/nobody/role", `{"role":"rancher"}`).status() == 404
  })
}

test "a new password ends the old sessions" {
  with_server(() => {
    (ann, thief) = (sign_up("ann"), log_in("ann"))
    changed = ann.put("/me/password", `{"password":"ann password","new_password":"a better one"}`)
    expect id_of(ann.with_login(changed)) == changed.text_at("id")
    expect thief.get("/me").status() == 401
  })
}
