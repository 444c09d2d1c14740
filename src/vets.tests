import server/scenarios { checkpoint, kill, power_loss, start }
import ./scenes { admit, log_in, with_server }

with scenarios

fn start_with(vet_name: Str, remove_vet: Str = "") {
  start(["VET_NAME={vet_name}", "VET_PASSWORD={vet_name} password", "REMOVE_VET={remove_vet}"])
}

fn role_of(name: Str) -> Text { log_in(name).get("/me").text_at("role") }

test "a veterinarian who is replaced becomes a visitor, and stays one" {
  with_server(() => {
    vet = log_in("vet")
    start_with("vet", remove_vet: "vet")
    expect vet.get("/me").text_at("role") == "veterinarian"
    expect vet.with_header("idempotency-key", "k").post("/pools", "").status() == 200

    start_with("vera", remove_vet: each("vet", "VET"))
    expect role_of("vera") == "veterinarian" and vet.get("/me").status() == 401
    expect role_of("vet") == "visitor" and log_in("vet").get("/summary").status() == 403
    expect log_in("vet").with_header("idempotency-key", "k").post("/pools", "").status() == 409

    power_loss()
    start_with("vet")
    expect role_of("vet") == "visitor" and vet.get("/me").status() == 401
  })
}

test "the only veterinarian, or someone who isn't one, is left alone with a warning" {
  name = each("vet", "ann", "nobody", "")
  with_server(() => {
    (vet, ann, since) = (log_in("vet"), admit("ann", "rancher"), checkpoint())
    start_with("vet", remove_vet: name)
    expect since.was_logged("REMOVE_VET") == (name != "")
    expect vet.get("/me").text_at("role") == "veterinarian"
    expect ann.get("/me").text_at("role") == "rancher"
  })
}

test "a name that a rancher already has adds no veterinarian, so the only one stays" {
  with_server(() => {
    _ = admit("ann", "rancher")
    start_with("ann", remove_vet: "vet")
    expect role_of("vet") == "veterinarian" and role_of("ann") == "rancher"
  })
}

type Name = vet | vera | val
type Starts = List<(Name, Name)> where it.size <= 4

test "whoever is added and removed, there's always a veterinarian" (starts: Starts) {
  with_server(() => {
    var known: List<Name> = [:vet], serving: List<Name> = [:vet]
    for (added, removed) in starts {
      if not known.has(added) {
        known.push(added)
        serving.push(added)
      }

      if serving != [removed] { serving.retain(name => name != removed) }
      start_with(added.name, remove_vet: removed.name)

      expect known.any(name => role_of(name.name) == "veterinarian")
      for name in known {
        expect role_of(name.name) == if serving.has(name) { "veterinarian" } else { "visitor" }
      }
    }
  })
}
