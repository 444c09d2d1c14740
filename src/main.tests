// Tests of the whole service. These find each route by themselves.
import server/access_test { Customer }
import server/request_search
import server/scenarios { anonymous, as_user }
import ./scenes { admit, log_in, register, run_jobs, settings_body, with_server }

fn set_up_customer(name: Str) -> Customer {
  (joined, vet) = (admit(name, "rancher"), log_in("vet"))
  passwords = "password={name}+password&new_password={name}+new+password"
  owner = joined.with_login(joined.put("/me/password", passwords, :form))
  expect vet.put("/settings", settings_body(2)).status() == 200
  spare = as_user(name)
    .with_login(anonymous().post("/login", "name={name}&password={name}+new+password", :form))
  expect register(owner, "{name}-1 {name}-2 {name}-3 {name}-4 {name}-5").status() == 201
  technician = admit("lab-{name}", "technician")
  run_jobs(technician, "positive negative negative")
  Customer {
    people: [owner],
    staff: [vet, technician],
    staff_only: ["/inconsistencies", "/jobs/*", "/people/*", "/pools", "PUT /settings", "/summary"],
    leavers: [(spare, spare.new_request("POST", "/logout", ""))],
  }
}

// This fails if one customer can see or change another's data.
test "each route keeps customers apart" with scenarios {
  set_time_limit(5m)
  access_test.run(with_server, set_up_customer)
}

// This sends thousands of generated requests, and fails if one breaks a rule in state.stet, causes
// a panic or gets a 500.
test "no sequence of requests breaks a rule" (seed: request_search.Seed) with scenarios {
  request_search.run(with_server, seed, set_up_customer)
}
