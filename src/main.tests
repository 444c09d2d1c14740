// Tests of the whole service. The first two find each route by themselves.
import tasks
import server/access_test { Customer }
import server/request_search
import server/scenarios { anonymous, as_user }
import ./scenes {
  Arrived, admit, cancel_tube, reject_tube, send_arrivals, first_job, give_password, id_of, sign_up,
  log_in, open_lab, register, run_jobs, send_result, settings_body, statuses, take_job, with_server,
}

fn set_up_customer(name: Str) -> Customer {
  (joined, vet) = (admit(name, "rancher"), log_in("vet"))
  passwords = "password={name}+password&new_password={name}+new+password"
  owner = joined.with_login(joined.put("/me/password", passwords, :form))
  expect vet.put("/settings", settings_body(2, check_in: false)).status() == 200
  spare = as_user(name)
    .with_login(anonymous().post("/login", "name={name}&password={name}+new+password", :form))
  expect register(owner, "{name}-1 {name}-2 {name}-3 {name}-4 {name}-5").status() == 201
  technician = admit("lab-{name}", "technician")
  run_jobs(technician, "positive negative negative")

  // The limit rises so that the check-in fills no pool. The tests would take a job in its reply for
  // this customer's own, though every technician may see it.
  expect vet.put("/settings", settings_body(3, check_in: true)).status() == 200
  added = register(owner, "{name}-6 {name}-7 {name}-8 {name}-9")
  labels = List.filled_by(3, i => added.text_at("animals.{i}.label"))
  expect send_arrivals(technician, [Arrived { label: labels[0], measured_ul: 60 }]).status() == 200
  expect reject_tube(technician, labels[1]).status() == 200
  expect cancel_tube(owner, labels[2]).status() == 200

  // The tests copy this request, and it ends sessions, so it's for someone who has no other part.
  expect give_password(vet, id_of(sign_up("lost-{name}")), "{name} given password").status() == 200
  Customer {
    people: [owner],
    staff: [vet, technician],
    staff_only: [
      "/arrivals", "/inconsistencies", "/jobs/*", "/people/*", "/pools", "PUT /settings",
      "/summary", "/tubes", "/tubes/:label", "/tubes/:label/reject",
    ],
    leavers: [(spare, spare.new_request("POST", "/logout", ""))],
  }
}

// This fails if one customer can see or change another's data.
test "each route keeps customers apart" with scenarios {
  set_time_limit(5m)
  access_test.run(with_server, set_up_customer)
}

// This sends thousands of generated requests, and fails if one breaks one of `State.rules`, causes
// a panic or gets a 500.
test "no sequence of requests breaks a rule" (seed: request_search.Seed) with scenarios {
  set_time_limit(120s)
  request_search.run(with_server, seed, set_up_customer)
}

// This runs many times, each with a different crash, power loss, full disk or failed sync.
test "whatever fails, acknowledged work is kept and a retry doesn't do it twice" with scenarios {
  set_time_limit(5m)
  with_server(() => {
    _ = open_lab(dilution_limit: 2)
    (ann, bo, tess) = (admit("ann", "rancher"), admit("bo", "rancher"), admit("tess", "technician"))
    _ = register(ann, "a b")
    id = first_job(tess)
    _ = take_job(tess, id)

    (keyed_bo, keyed_tess) =
      (bo.with_header("idempotency-key", "k"), tess.with_header("idempotency-key", "k"))
    (registered, reported) = simulate(() => {
      tasks.all(() => register(keyed_bo, "c d"), () => send_result(keyed_tess, id, "positive"))
    })

    if registered.end is :status(201) { expect statuses(bo) == "c:testing d:testing" }
    if reported.end is :status(200) {
      expect tess.get("/jobs/{id}").text_at("outcome") == "positive"
    }

    expect register(keyed_bo, "c d").status() == 201
    expect send_result(keyed_tess, id, "positive").status() == 200
    expect tess.get("/jobs").int_at("jobs.size") == 3  // the halves of Ann's pool, and Bo's pool
  })
}
