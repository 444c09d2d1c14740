import server/scenarios { anonymous }
import ./scenes {
  Lab, admit, log_in, open_lab, refusal, register, settings_body, sign_up, statuses, with_server,
}

with scenarios

test "until the lab is set up, it has no settings, and its lists and totals are empty" {
  with_server(() => {
    lab = Lab()
    expect refusal(lab.tess.get("/settings")) == "409 not_set_up"
    for list in ["jobs", "tubes"] {
      listed = lab.tess.get("/{list}")
      expect listed.status() == 200 and listed.int_at("{list}.size") == 0
    }

    pooled = lab.tess.post("/pools", "")
    expect pooled.status() == 200 and pooled.int_at("samples") == 0
    expect lab.totals() == "; 0 run, 0 saved"
    expect lab.vet.get("/summary").int_at("flagged_pools") == 0
  })
}

test "only the veterinarian may set up the lab" {
  with_server(() => {
    expect anonymous().put("/settings", settings_body(8)).status() == 401
    expect sign_up("ann").put("/settings", settings_body(8)).status() == 403
    expect log_in("vet").put("/settings", settings_body(8)).int_at("assay.dilution_limit") == 8
  })
}

test "settings that make no sense are refused" {
  with_server(() => {
    vet = log_in("vet")
    for body in [
      settings_body(0),
      settings_body(129),
      settings_body(8, rate: 0.0),
      settings_body(8, rate: 1.5),
      settings_body(8, individual_ul: 0),
    ] {
      expect vet.put("/settings", body).status() == 400
    }
  })
}

test "a new rate pools the samples that are waiting, and can be set while jobs are out" {
  with_server(() => {
    (vet, ann) = (open_lab(dilution_limit: 8), admit("ann", "rancher"))
    _ = register(ann, "a b c")
    expect vet.put("/settings", settings_body(8, rate: 0.2)).status() == 200
    expect statuses(ann) == "a:testing b:testing c:waiting"
    expect vet.put("/settings", settings_body(8, rate: 0.5)).status() == 200
    expect statuses(ann) == "a:testing b:testing c:testing"
  })
}

test "the draws can't change under samples that depend on it" {
  with_server(() => {
    (vet, ann) = (open_lab(dilution_limit: 8), admit("ann", "rancher"))
    _ = register(ann, "a b c", volume_ul: 100)
    expect vet.put("/settings", settings_body(8, individual_ul: 91)).status() == 409
    expect vet.put("/settings", settings_body(3, individual_ul: 90)).status() == 200
    expect vet.put("/settings", settings_body(2, individual_ul: 89)).status() == 409
  })
}

test "everyone who has been admitted can see the settings, and the pool size that they give" {
  with_server(() => {
    expect log_in("vet").put("/settings", settings_body(20, rate: 0.05)).int_at("pool_size") == 8
    expect admit("ann", each("rancher", "technician")).get("/settings").int_at("pool_size") == 8
    expect sign_up("vi").get("/settings").status() == 403
  })
}
