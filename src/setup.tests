import server/scenarios { anonymous }
import ./scenes { admit, log_in, open_lab, register, settings_body, sign_up, statuses, with_server }

with scenarios

test "only the veterinarian may set up the lab" {
  with_server(() => {
    expect anonymous().put("/settings", settings_body(8)).status() == 401
    expect sign_up("ann").put("/settings", settings_body(8)).status() == 403
    expect log_in("vet").put("/settings", settings_body(8)).int_at("assay.dilution_limit") == 8
  })
}

test "settings that make no sense are refused" {
  with_server(() => {
    vet = log_in("vet")
    for body in [
      settings_body(0),
      settings_body(129),
      settings_body(8, rate: 0.0),
      settings_body(8, rate: 1.5),
      settings_body(8, individual_ul: 0),
    ] {
      expect vet.put("/settings", body).status() == 400
    }
  })
}

test "a new rate pools the samples that are waiting, and can be set while jobs are out" {
  with_server(() => {
    (vet, ann) = (open_lab(dilution_limit: 8), admit("ann", "rancher"))
    _ = register(ann, "a b c")
    expect vet.put("/settings", settings_body(8, rate: 0.2)).status() == 200
    expect statuses(ann) == "a:testing b:testing c:waiting"
    expect vet.put("/settings", settings_body(8, rate: 0.5)).status() == 200
    expect statuses(ann) == "a:testing b:testing c:testing"
  })
}

test "the draws can't change under samples that depend on it" {
  with_server(() => {
    (vet, ann) = (open_lab(dilution_limit: 8), admit("ann", "rancher"))
    _ = register(ann, "a b c", volume_ul: 100)
    expect vet.put("/settings", settings_body(8, individual_ul: 91)).status() == 409
    expect vet.put("/settings", settings_body(3, individual_ul: 90)).status() == 200
    expect vet.put("/settings", settings_body(2, individual_ul: 89)).status() == 409
  })
}

test "everyone who has been admitted can see the settings, and the pool size that they give" {
  with_server(() => {
    expect log_in("vet").put("/settings", settings_body(20, rate: 0.05)).int_at("pool_size") == 8
    expect admit("ann", each("rancher", "technician")).get("/settings").int_at("pool_size") == 8
    expect sign_up("vi").get("/settings").status() == 403
  })
}
