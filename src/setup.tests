import server/scenarios { anonymous }
import ./scenes { log_in, settings_body, sign_up, with_server }

with scenarios

test "only the veterinarian may set up the lab" {
  with_server(() => {
    expect anonymous().put("/settings", settings_body(8)).status() == 401
    expect sign_up("ann").put("/settings", settings_body(8)).status() == 403
    expect log_in("vet").put("/settings", settings_body(8)).int_at("assay.dilution_limit") == 8
  })
}

test "settings that make no sense are refused" {
  with_server(() => {
    vet = log_in("vet")
    for body in [
      settings_body(0),
      settings_body(129),
      settings_body(8, rate: 0.0),
      settings_body(8, rate: 1.5),
      settings_body(8, individual_ul: 0),
    ] {
      expect vet.put("/settings", body).status() == 400
    }
  })
}
