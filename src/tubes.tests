import server/scenarios { anonymous, wait }
import ./scenes {
  admit, first_job, handwritten, has_field, lab_with, register, run_jobs, send_result, sign_up,
  take_job, with_server,
}

with scenarios

test "staff see a tube's status and its unfinished job, and nothing about whose it is" {
  with_server(() => {
    lab = lab_with("A1 A2 A3 A4 A5", check_in: false)
    label = lab.label("A5")
    expect each(lab.tess, lab.vet).get("/tubes/{label}").body
      == json.object().put("label", label).put("status", "waiting").put("volume_ul", 500).finish()

    pool = first_job(lab.tess)
    expect lab.tube("A1").text_at("job") == pool and take_job(lab.tess, pool).status() == 200
    expect lab.tube("A4").text_at("job") == pool
    expect send_result(lab.tess, pool, "positive").status() == 200
    run_jobs(lab.tess, "negative")

    // A1 has no test left, but has to wait for the other half of its pool.
    expect lab.tube("A1").text_at("status") == "testing" and not has_field(lab.tube("A1"), "job")
    expect lab.tube("A4").text_at("job") == first_job(lab.tess)
    run_jobs(lab.tess, "negative")

    first = lab.label("A1")
    expect register(lab.ann, "A1").status() == 201
    expect lab.tess.get("/tubes/{first}").text_at("status") == "flagged"
  })
}

test "a label is read as it may have been written, and only for staff" {
  with_server(() => {
    lab = lab_with(List.filled_by(20, i => "A{i}").join(" "))
    for i in 0..20 {
      label = lab.label("A{i}")
      for written in [handwritten(label), label.replace("0", "O").replace("1", "I")] {
        expect lab.tess.get("/tubes/{written}").text_at("label") == label
      }
    }

    for unknown in ["ZZZZZZZZZZ", "%C3%B1", "Z".repeat(4_000)] {
      expect lab.tess.get("/tubes/{unknown}").status() == 404
    }

    path = "/tubes/{lab.label("A1")}"
    expect lab.ann.get(path).status() == 403 and sign_up("vi").get(path).status() == 403
    expect anonymous().get(path).status() == 401
  })
}

test "the expected tubes are listed for staff, oldest first, with when they were registered" {
  with_server(() => {
    lab = lab_with("first")
    wait(2h)
    added = register(admit("bo", "rancher"), List.filled_by(203, i => "B{i}").join(" "))
    expect lab.expected_labels()
      == [lab.label("first")] + List.filled_by(203, i => added.text_at("animals.{i}.label"))

    page = lab.vet.get("/tubes")
    expect page.int_at("tubes.size") == 200 and page.text_at("tubes.0.status") == "expected"
    expect page.text_at("tubes.0.registered_at").starts_with("2027-03-01T09:0")
    expect page.text_at("tubes.1.registered_at").starts_with("2027-03-01T11:0")
    expect lab.ann.get("/tubes").status() == 403 and sign_up("vi").get("/tubes").status() == 403
  })
}
