import tasks
import server/scenarios { as_user, start }
import ./scenes {
  admit, enter, first_job, give_password, give_role, id_of, log_in, open_lab, pool_of_four,
  register, run_jobs, send_result, sign_up, statuses, take_job, with_server,
}

with scenarios

test "someone who joins is a visitor until the veterinarian gives them a role" {
  with_server(() => {
    (vet, ann) = (log_in("vet"), sign_up("ann"))
    expect ann.get("/me").text_at("role") == "visitor"
    expect vet.get("/people").text_at("people.1.name") == "ann"

    for role in ["rancher", "technician", "visitor"] {
      expect give_role(vet, ann, role).status() == 200
      expect ann.get("/me").text_at("role") == role
    }
  })
}

test "nobody else gives a role or sees who has one" {
  with_server(() => {
    ann = admit("ann", each("visitor", "rancher", "technician"))
    expect give_role(ann, ann, "technician").status() == 403
    expect ann.get("/people").status() == 403
  })
}

test "a request can't make or demote a veterinarian" {
  with_server(() => {
    vet = log_in("vet")
    expect give_role(vet, sign_up("ann"), "veterinarian").status() == 400
    expect give_role(vet, vet, "rancher").status() == 403
    expect vet.put("/people/nobody/role", `{"role":"rancher"}`).status() == 404
  })
}

test "a technician who loses their role keeps their claim, and can report it once they're back" {
  with_server(() => {
    lab = pool_of_four()
    job = first_job(lab.tess)
    expect take_job(lab.tess, job).status() == 200
    expect give_role(lab.vet, lab.tess, "visitor").status() == 200
    expect send_result(lab.tess, job, "negative").status() == 403
    claimed = lab.vet.get("/jobs?status=claimed")
    expect claimed.text_at("jobs.0.id") == job and claimed.text_at("jobs.0.by") == id_of(lab.tess)

    expect give_role(lab.vet, lab.tess, "technician").status() == 200
    expect send_result(lab.tess, job, "negative").status() == 200
    expect statuses(lab.ann) == "A1:cleared A2:cleared A3:cleared A4:cleared"
  })
}

test "a rancher who loses their role is shut out, but their samples are still tested and theirs" {
  with_server(() => {
    lab = pool_of_four()
    expect give_role(lab.vet, lab.ann, "visitor").status() == 200
    expect lab.ann.get("/animals/A1").status() == 403 and register(lab.ann, "A5").status() == 403

    run_jobs(lab.tess, "positive negative negative")
    listed = lab.vet.get("/inconsistencies")
    expect listed.int_at("inconsistencies.size") == 1
    expect listed.int_at("inconsistencies.0.animals.size") == 4
    for i, tag in ["A1", "A2", "A3", "A4"] {
      expect listed.text_at("inconsistencies.0.animals.{i}.tag") == tag
      expect listed.text_at("inconsistencies.0.animals.{i}.rancher") == "ann"
    }

    expect give_role(lab.vet, lab.ann, "rancher").status() == 200
    expect statuses(lab.ann) == "A1:flagged A2:flagged A3:flagged A4:flagged"
  })
}

test "logging out ends just that session" {
  with_server(() => {
    (first, second) = (admit("tess", "technician"), log_in("tess"))
    expect first.post("/logout", "").status() == 204
    expect first.get("/me").status() == 401 and second.get("/me").status() == 200
  })
}

test "a new password ends the old sessions" {
  with_server(() => {
    (ann, thief) = (sign_up("ann"), log_in("ann"))
    changed = ann.put("/me/password", `{"password":"ann password","new_password":"a better one"}`)
    expect id_of(ann.with_login(changed)) == changed.text_at("id")
    expect thief.get("/me").status() == 401
  })
}

const given = "a new long password"

test "a rancher who is given a new password loses their sessions, and keeps their animals" {
  with_server(() => {
    (vet, ann) = (open_lab(dilution_limit: 8), admit("ann", "rancher"))
    _ = register(ann, "a b")
    (me, animals, elsewhere) = (ann.get("/me"), ann.get("/animals"), log_in("ann"))
    for guess in 0..8 {
      expect enter("/login", "ann", "wrong guess {guess}").status() == 401
    }

    reply = give_password(vet, me.text_at("id"), given)
    expect reply.status() == 200 and reply.body == me.body
    for session in [ann, elsewhere] { expect session.get("/me").status() == 401 }
    expect enter("/login", "ann", "ann password").status() == 401
    expect as_user("ann").with_login(enter("/login", "ann", given)).get("/animals").body
      == animals.body
  })
}

test "someone who is given a new password keeps their role and their claims" {
  with_server(() => {
    (vet, tess) = (open_lab(dilution_limit: 1), admit("tess", "technician"))
    _ = register(admit("ann", "rancher"), "a")
    job = first_job(tess)
    _ = take_job(tess, job)
    expect give_password(vet, id_of(sign_up("vi")), given).text_at("role") == "visitor"
    expect give_password(vet, id_of(tess), given).text_at("role") == "technician"
    back = as_user("tess").with_login(enter("/login", "tess", given))
    expect send_result(back, job, "negative").status() == 200
  })
}

test "only a veterinarian gives a password, and never to a veterinarian" {
  with_server(() => {
    start(["VET_NAME=vera", "VET_PASSWORD=vera password"])
    (vet, vera, ann) = (log_in("vet"), log_in("vera"), admit("ann", "rancher"))
    other = admit("bo", each("visitor", "rancher", "technician"))
    for target in [ann, other, vet] {
      expect give_password(other, id_of(target), given).status() == 403
    }

    for target in [vet, vera] {
      expect give_password(vet, id_of(target), given).status() == 403
    }

    expect give_role(vet, vera, "visitor").status() == 403
    expect give_password(vet, "nobody", given).status() == 404

    for (name, session) in [("vet", vet), ("vera", vera), ("ann", ann)] {
      expect session.get("/me").status() == 200
      expect enter("/login", name, "{name} password").status() == 200
    }
  })
}

test "a password can be given just when joining would accept it" {
  (password, is_accepted) = each<(Text, Bool)>(
    ("", false),
    ("short", false),
    ("iloveyou", false),
    ("x".repeat(4_097), false),
    ("Änderson", false),
    (" A\u{308}NDERSON ", false),
    (" with spaces ", true),
    ("🐄".repeat(1_024), true),
  )

  with_server(() => {
    joined = enter("/join", "Änderson", password)
    expect joined.status() == if is_accepted { 200 } else { 400 }
    ann = if is_accepted { as_user("ann").with_login(joined) } else { sign_up("Änderson") }
    reply = give_password(log_in("vet"), id_of(ann), password)
    expect reply.status() == joined.status()
    if is_accepted {
      expect enter("/login", "Änderson", password).status() == 200
    } else {
      expect reply.text_at("error") == "bad_password" and ann.get("/me").status() == 200
    }
  })
}

test "a retry doesn't give the password again" {
  with_server(() => {
    (vet, id) = (log_in("vet").with_header("idempotency-key", "k"), id_of(sign_up("ann")))
    expect give_password(vet, id, given).status() == 200
    ann = as_user("ann").with_login(enter("/login", "ann", given))
    expect give_password(vet, id, given).text_at("error") == "already_done"
    expect ann.get("/me").status() == 200
  })
}

test "a missing password is a bad one" {
  with_server(() => {
    path = "/people/{id_of(sign_up("ann"))}/password"
    for body in [`{}`, `{"new_password":null}`, `{"new_password":12345678}`] {
      expect log_in("vet").put(path, body).text_at("error") == "bad_password"
    }
  })
}

test "a thief who is signing in or changing the password can't outlast a new one" {
  with_server(() => {
    (vet, thief) = (log_in("vet"), admit("ann", "rancher"))
    id = id_of(thief)
    (status, changed, entered) = simulate(only: [], () => {
      tasks.all(
        () => give_password(vet, id, given).status(),
        () => thief.put(
          "/me/password",
          `{"password":"ann password","new_password":"a stolen one"}`,
        ),
        () => enter("/login", "ann", "ann password"),
      )
    })

    expect status == 200 and enter("/login", "ann", given).status() == 200
    for reply in [changed, entered] {
      if reply.status() == 200 { expect thief.with_login(reply).get("/me").status() == 401 }
    }
  })
}
