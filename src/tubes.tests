import tasks
import server/scenarios { anonymous, kill, start, wait }
import ./journals { with_saved_lab }
import ./scenes {
  Arrived, Lab, ListedJob, admit, all_pages, cancel_tube, first_job, handwritten, has_field,
  lab_with, label_of, pool_of_four, refusal, register, reject_tube, run_jobs, send_arrivals,
  send_result, settings_body, sign_up, statuses, take_job, with_server,
}

with scenarios

test "staff see a tube's status and its unfinished job, and nothing about whose it is" {
  with_server(() => {
    lab = lab_with("A1 A2 A3 A4 A5", check_in: false)
    label = lab.label("A5")
    expect each(lab.tess, lab.vet).get("/tubes/{label}").body
      == json.object().put("label", label).put("status", "waiting").put("volume_ul", 500).finish()

    pool = first_job(lab.tess)
    expect lab.tube("A1").text_at("job") == pool and take_job(lab.tess, pool).status() == 200
    expect lab.tube("A4").text_at("job") == pool
    expect send_result(lab.tess, pool, "positive").status() == 200
    run_jobs(lab.tess, "negative")

    // A1 has no test left, but has to wait for the other half of its pool.
    expect lab.tube("A1").text_at("status") == "testing" and not has_field(lab.tube("A1"), "job")
    expect lab.tube("A4").text_at("job") == first_job(lab.tess)
    run_jobs(lab.tess, "negative")

    first = lab.label("A1")
    expect register(lab.ann, "A1").status() == 201
    expect lab.tess.get("/tubes/{first}").text_at("status") == "flagged"
  })
}

test "a label is read as it may have been written, and only for staff" {
  with_server(() => {
    lab = lab_with(List.filled_by(20, i => "A{i}").join(" "))
    for i in 0..20 {
      label = lab.label("A{i}")
      for written in [handwritten(label), label.replace("0", "O").replace("1", "I")] {
        expect lab.tess.get("/tubes/{written}").text_at("label") == label
      }
    }

    for unknown in ["ZZZZZZZZZZ", "%C3%B1", "Z".repeat(4_000)] {
      expect lab.tess.get("/tubes/{unknown}").status() == 404
    }

    path = "/tubes/{lab.label("A1")}"
    expect lab.ann.get(path).status() == 403 and sign_up("vi").get(path).status() == 403
    expect anonymous().get(path).status() == 401
  })
}

test "staff can give up on a waiting tube, and it's then left out of the pool" {
  with_server(() => {
    lab = lab_with("A1 A2 A3", check_in: false)
    (label, reason) = (lab.label("A1"), each("lost", "damaged"))
    for other in [lab.ann, sign_up("vi")] {
      expect reject_tube(other, label).status() == 403
        and reject_tube(other, label, "").status() == 403
    }

    for wrong in ["cancelled", "too_little"] {
      expect reject_tube(lab.tess, label, wrong).status() == 400
    }

    expect reject_tube(lab.tess, "ZZZZZZZZZZ").status() == 404

    rejected = reject_tube(each(lab.tess, lab.vet), handwritten(label), reason)
    expect rejected.status() == 200 and rejected.body == lab.tube("A1").body
    expect rejected.text_at("status") == "rejected" and rejected.text_at("reason") == reason
    expect refusal(reject_tube(lab.tess, label)) == "409 too_late"
    expect lab.ann.get("/animals?status=rejected").text_at("animals.0.reason") == reason

    expect lab.tess.post("/pools", "").int_at("samples") == 2
    run_jobs(lab.tess, "negative")
    expect refusal(reject_tube(lab.tess, lab.label("A2"))) == "409 too_late"
    expect statuses(lab.ann) == "A1:rejected A2:cleared A3:cleared"
    expect lab.vet.get("/summary").int_at("samples.rejected") == 1
  })
}

test "a rejected sample's successor is pooled like a first sample" {
  with_server(() => {
    lab = lab_with("A1", check_in: false)
    for reason in ["lost", "damaged"] {
      expect reject_tube(lab.tess, lab.label("A1"), reason).status() == 200
      expect register(lab.ann, "A1").text_at("animals.0.status") == "waiting"
    }

    animal = lab.ann.get("/animals/A1")
    expect animal.text_at("earlier_samples.0.reason") == "lost"
    expect animal.text_at("earlier_samples.1.reason") == "damaged"
  })
}

test "with check-in, a new sample is expected, and is refused as it was without" {
  with_server(() => {
    lab = lab_with("A1 A2 A3 A4")
    expect statuses(lab.ann) == "A1:expected A2:expected A3:expected A4:expected"
    expect lab.ann.get("/animals?status=expected").int_at("animals.size") == 4
    expect lab.vet.get("/summary").int_at("samples.expected") == 4
    expect refusal(register(lab.ann, "A5", volume_ul: 99)) == "422 too_little samples[0]"
    expect refusal(register(lab.ann, "A5 A1")) == "409 already_sampled samples[1]"

    expect lab.tess.post("/pools", "").int_at("samples") == 0
    jobs = lab.tess.get("/jobs")
    expect jobs.int_at("jobs.size") == 0 and jobs.int_at("waiting_samples") == 0

    expect reject_tube(lab.tess, lab.label("A2")).text_at("reason") == "lost"
    expect lab.expected_labels() == ["A1", "A3", "A4"].map(tag => lab.label(tag))
  })
}

test "check-in starts off, and is kept by settings that don't mention it" {
  with_server(() => {
    lab = Lab()
    expect lab.set_up().json_at("check_in") == "false"
    for check_in in [true, false] {
      expect lab.set_up(check_in: check_in).status() == 200
      expect lab.set_up().json_at("check_in") == "{check_in}"
    }
  })
}

test "the expected tubes are listed for staff, oldest first, with when they were registered" {
  with_server(() => {
    lab = lab_with("first")
    wait(2h)
    added = register(admit("bo", "rancher"), List.filled_by(203, i => "B{i}").join(" "))
    expect lab.expected_labels()
      == [lab.label("first")] + List.filled_by(203, i => added.text_at("animals.{i}.label"))

    page = lab.vet.get("/tubes")
    expect page.int_at("tubes.size") == 200 and page.text_at("tubes.0.status") == "expected"
    expect page.text_at("tubes.0.registered_at").starts_with("2027-03-01T09:0")
    expect page.text_at("tubes.1.registered_at").starts_with("2027-03-01T11:0")
    expect lab.ann.get("/tubes").status() == 403 and sign_up("vi").get("/tubes").status() == 403
  })
}

test "pools fill in the order that tubes arrive" {
  with_server(() => {
    (lab, bo) = (lab_with("A1 A2 A3 A4"), admit("bo", "rancher"))
    _ = register(bo, "B1 B2")
    labels = [
      lab.label("A1"),
      label_of(bo, "B1"),
      lab.label("A2"),
      label_of(bo, "B2"),
      lab.label("A3"),
    ]
    tubes = labels.map(label => Arrived { label })
    first = send_arrivals(lab.tess, tubes[..3])
    for i in 0..3 { expect first.text_at("tubes.{i}.status") == "waiting" }

    second = send_arrivals(lab.tess, tubes[3..])
    expect second.status() == 200 and second.text_at("tubes.0.job") == first_job(lab.tess)
    expect lab.open_jobs() == [ListedJob { samples: labels[..4], draw_ul: 20, is_repeat: false }]
    run_jobs(lab.tess, "negative")

    kill()
    start([])
    summary = lab.vet.get("/summary")
    expect ["cleared", "waiting", "expected"].map(status => summary.int_at("samples.{status}"))
      == [4, 1, 1]
    expect summary.int_at("tests_saved") == 3
  })
}

test "a tube waits, is tested alone or is rejected, by what's measured in it" {
  with_server(() => {
    lab = lab_with("A1 A2 A3 A4 A5")
    measured = [("A1", 120), ("A2", 119), ("A3", 100), ("A4", 99), ("A5", 0)]
    tubes = measured.map(((tag, ul)) => Arrived { label: lab.label(tag), measured_ul: ul })
    expect send_arrivals(lab.vet, tubes).text_at("tubes.3.reason") == "too_little"
    expect statuses(lab.ann) == "A1:waiting A2:testing A3:testing A4:rejected A5:rejected"
    expect lab.open_jobs() == [lab.job_of("A2", 100), lab.job_of("A3", 100)]
    expect lab.ann.get("/animals/A4").json_at("needs_new_sample") == "true"

    expect reject_tube(lab.tess, lab.label("A1")).int_at("measured_ul") == 120
    for (tag, ul) in measured {
      for shown in [lab.tube(tag), lab.ann.get("/animals/{tag}")] {
        expect shown.int_at("volume_ul") == 500 and shown.int_at("measured_ul") == ul
      }
    }

    expect lab.ann.get("/animals/A4").text_at("reason") == "too_little"
    again = register(lab.ann, "A4")
    expect again.int_at("animals.0.earlier_samples.0.measured_ul") == 99
    expect not has_field(lab.tube("A4"), "measured_ul")
  })
}

test "a positive pool is split by its measured volumes" {
  (volume_ul, measured_ul, parts, draw_ul) =
    each((500, 120, "A1,A2,A3,A4", 100), (120, 500, "A1 A2,A3 A4", 20))
  with_server(() => {
    lab = lab_with("A1 A2 A3 A4", volume_ul)
    expect lab.arrive("A1 A2 A3 A4", measured_ul).status() == 200
    run_jobs(lab.tess, "positive")
    expect lab.open_jobs() == parts.split(',').map(tags => lab.job_of(tags, draw_ul))
  })
}

test "if one tube is refused, the refusal says which, and none is checked in" {
  with_server(() => {
    lab = lab_with("A1 A2 A3 A4")
    a1 = Arrived { label: lab.label("A1") }
    for (label, status) in [
      ("ZZZZZZZZZZ", 404),
      ("", 404),
      ("\u{0}", 404),
      ("Z".repeat(100_000), 404),
      (a1.label, 400),
      (handwritten(a1.label), 400),
    ] {
      refused = send_arrivals(lab.tess, [a1, Arrived { label }])
      expect refused.status() == status and refused.text_at("field") == "tubes[1]"
    }

    too_many = List.filled_by(1_001, i => Arrived { label: "{i}" })
    for tubes in [[], too_many] { expect send_arrivals(lab.tess, tubes).status() == 400 }
    for measured_ul in [-1, 1_000_001] { expect lab.arrive("A1", measured_ul).status() == 400 }
    for other in [lab.ann, sign_up("vi")] {
      expect send_arrivals(other, [a1]).status() == 403 and send_arrivals(other, []).status() == 403
    }

    expect lab.tube("A1").text_at("status") == "expected"
    arrived = send_arrivals(lab.tess, [Arrived { label: handwritten(a1.label) }])
    expect arrived.status() == 200 and arrived.text_at("tubes.0.label") == a1.label

    expect refusal(lab.arrive("A2 A1")) == "409 not_expected tubes[1]"
    expect statuses(lab.ann) == "A1:waiting A2:expected A3:expected A4:expected"
  })
}

test "a tube that's damaged or never comes holds up nobody" {
  with_server(() => {
    lab = lab_with("A1 A2 A3 A4 A5")
    _ = lab.arrive("A1 A2")
    damaged = lab.label("A1")
    expect reject_tube(lab.tess, damaged, "damaged").status() == 200
    expect reject_tube(lab.tess, lab.label("A5"), "lost").status() == 200
    _ = lab.arrive("A3 A4")
    expect lab.tess.post("/pools", "").status() == 200
    expect lab.open_jobs() == [lab.job_of("A2 A3 A4", 20)]
    expect refusal(reject_tube(lab.tess, damaged)) == "409 too_late"
    expect refusal(lab.arrive("A5")) == "409 not_expected tubes[0]"

    run_jobs(lab.tess, "negative")
    summary = lab.vet.get("/summary")
    expect summary.int_at("samples.cleared") == 3 and summary.int_at("samples.rejected") == 2
    expect summary.int_at("tests_run") == 1 and summary.int_at("tests_saved") == 2

    again = register(lab.ann, "A1")
    expect again.text_at("animals.0.status") == "expected"
    expect again.text_at("animals.0.earlier_samples.0.label") == damaged
    expect lab.arrive("A1").text_at("tubes.0.status") == "waiting"
  })
}

test "an expected tube holds up no change of settings, and goes by those in force when it arrives" {
  with_server(() => {
    lab = lab_with("A1", volume_ul: 130)
    expect lab.set_up(pooled_ul: 50).json_at("check_in") == "true"
    expect lab.set_up(pooled_ul: 50, check_in: false).json_at("check_in") == "false"
    _ = register(lab.ann, "A2")
    expect statuses(lab.ann) == "A1:expected A2:waiting"
    expect lab.arrive("A1").status() == 200 and lab.open_jobs() == [lab.job_of("A1", 100)]
  })
}

test "a tube that isn't measured is rejected if the draw has outgrown its registered volume" {
  with_server(() => {
    lab = lab_with("A1", volume_ul: 130)
    expect lab.vet.put("/settings", settings_body(4, individual_ul: 131)).status() == 200
    arrived = lab.arrive("A1")
    expect arrived.text_at("tubes.0.reason") == "too_little"
      and not has_field(arrived, "measured_ul")
  })
}

test "a flagged animal's next sample is tested alone, though one was cancelled in between" {
  with_server(() => {
    (lab, bo) = (lab_with("A1 A2 A3 A4"), admit("bo", "rancher"))
    _ = lab.arrive("A1 A2 A3 A4")
    run_jobs(lab.tess, "positive negative negative")
    expect statuses(lab.ann) == "A1:flagged A2:flagged A3:flagged A4:flagged"
    expect register(lab.ann, "A1").text_at("animals.0.status") == "expected"
    expect refusal(register(lab.ann, "A1")) == "409 already_sampled samples[0]"

    second = lab.label("A1")
    expect cancel_tube(bo, second).status() == 404
    cancelled = cancel_tube(lab.ann, second)
    expect cancelled.status() == 200 and cancelled.text_at("status") == "rejected"
    expect cancelled.text_at("reason") == "cancelled"

    expect register(lab.ann, "A1").status() == 201
    expect lab.arrive("A1").status() == 200 and lab.open_jobs() == [lab.job_of("A1", 100)]
    for label in [second, lab.label("A1")] {
      expect refusal(cancel_tube(lab.ann, label)) == "409 not_expected"
    }
  })
}

test "only its rancher can cancel a sample, and another can't tell its label from an unknown one" {
  with_server(() => {
    (lab, bo) = (lab_with("A1 A2 A3 A4"), admit("bo", "rancher"))
    _ = (lab.arrive("A2"), lab.arrive("A3", 100), lab.arrive("A4", 0))
    unknown = cancel_tube(bo, "ZZZZZZZZZZ")
    for tag in ["A1", "A2", "A3", "A4"] {
      refused = cancel_tube(bo, lab.label(tag))
      expect refused.status() == 404 and refused.body == unknown.body
    }

    for other in [lab.tess, lab.vet, sign_up("vi")] {
      expect cancel_tube(other, lab.label("A1")).status() == 403
    }

    expect refusal(cancel_tube(lab.ann, lab.label("A2"))) == "409 not_expected"
    expect cancel_tube(lab.ann, handwritten(lab.label("A1"))).text_at("label") == lab.label("A1")
    expect refusal(lab.arrive("A1")) == "409 not_expected tubes[0]"
    expect statuses(lab.ann) == "A1:rejected A2:waiting A3:testing A4:rejected"
  })
}

test "when a check-in, a cancellation and a rejection cross, the tube is rejected just once" {
  with_server(() => {
    lab = lab_with("A1 A2 A3 A4")
    _ = lab.arrive("A1 A2 A3")
    label = lab.label("A4")
    replies = simulate(only: [], () => {
      tasks.all(
        () => send_arrivals(lab.tess, [Arrived { label }]).status(),
        () => cancel_tube(lab.ann, label).status(),
        () => reject_tube(lab.vet, label).status(),
      )
    })

    if replies is (200, 409, 200) {
      expect lab.open_jobs() == [lab.job_of("A1 A2 A3", 20)]
    } else {
      expect replies is (409, 200, 409) | (409, 409, 200) and lab.open_jobs().is_empty()
    }

    expect lab.tube("A4").text_at("reason") == if replies.1 == 200 { "cancelled" } else { "lost" }
  })
}

test "when a waiting tube is rejected as its pool fills, it's in no open job either way" {
  with_server(() => {
    lab = lab_with("A1 A2 A3 A4")
    _ = lab.arrive("A1 A2 A3")
    (first, last) = (lab.label("A1"), Arrived { label: lab.label("A4") })
    replies = simulate(only: [], () => {
      tasks.all(
        () => reject_tube(lab.vet, first).status(),
        () => send_arrivals(lab.tess, [last]).status(),
      )
    })

    expect replies == (200, 200)
    if lab.open_jobs().is_empty() {
      expect statuses(lab.ann) == "A1:rejected A2:waiting A3:waiting A4:waiting"
    } else {
      expect statuses(lab.ann) == "A1:rejected A2:testing A3:testing A4:testing"
      expect lab.open_jobs() == [lab.job_of("A2 A3 A4", 20)]
    }
  })
}

test "whatever fails, tubes are checked in together, and a retry doesn't do it twice" {
  set_time_limit(5m)
  with_server(() => {
    lab = lab_with("A1 A2 A3")
    keyed = lab.tess.with_header("idempotency-key", "k")
    tubes = [("A1", 120), ("A2", 100), ("A3", 0)].map(((tag, ul)) => Arrived {
      label: lab.label(tag),
      measured_ul: ul,
    })

    reply = simulate(() => send_arrivals(keyed, tubes))
    checked_in = "A1:waiting A2:testing A3:rejected"
    if statuses(lab.ann) != checked_in {
      expect reply.end is not :status(200)
      expect statuses(lab.ann) == "A1:expected A2:expected A3:expected"
    }

    expect send_arrivals(keyed, tubes).status() == 200 and statuses(lab.ann) == checked_in
    expect lab.open_jobs() == [lab.job_of("A2", 100)]
  })
}

test "samples that were saved before there was a check-in carry on as they are" {
  earlier_pool = "06647f7715e6252d69be3c891cbbdd72-0"
  with_saved_lab(journals.five_samples, lab => {
    expect lab.vet.get("/settings").json_at("check_in") == "false"
    expect lab.tess.get("/tubes").int_at("tubes.size") == 0
    expect lab.tube("A1").text_at("status") == "testing"
    expect lab.tube("A1").text_at("job") == earlier_pool and first_job(lab.tess) == earlier_pool
    expect lab.tess.get("/jobs/{earlier_pool}").int_at("samples.size") == 4

    expect reject_tube(lab.tess, lab.label("A5")).status() == 200
    expect lab.tess.get("/jobs").int_at("waiting_samples") == 0
    run_jobs(lab.tess, "negative")
    expect statuses(lab.ann) == "A1:cleared A2:cleared A3:cleared A4:cleared A5:rejected"
  })
}

// ## Tubes that are rejected after they're pooled

fn Lab.check_that_three_carry_on(self) {
  pool = first_job(@tess)
  rejected = @reject("A2")
  expect rejected.status() == 200 and rejected.body == @tube("A2").body
  expect rejected.text_at("status") == "rejected" and rejected.text_at("reason") == "damaged"
  expect not has_field(rejected, "job")

  withdrawn = @tess.get("/jobs/{pool}")
  expect withdrawn.text_at("status") == "withdrawn" and withdrawn.int_at("draw_ul") == 0
  expect withdrawn.int_at("samples.size") == 4
  expect refusal(take_job(@tess, pool)) == "409 withdrawn"
  expect @open_jobs() == [@job_of("A1", 100), @job_of("A3 A4", 20)]
  run_jobs(@tess, "negative negative")

  kill()
  start([])
  expect statuses(@ann) == "A1:cleared A2:rejected A3:cleared A4:cleared"
  expect @totals() == "3 cleared, 1 rejected; 2 run, 1 saved"
}

test "a broken tube's job is withdrawn, and its other samples carry on" {
  with_server(() => pool_of_four().check_that_three_carry_on())
}

test "a tube can be rejected from a job that an earlier release saved" {
  with_saved_lab(journals.job_of_four, lab => lab.check_that_three_carry_on())
}

test "a tube can't be rejected while its job is claimed, or by its rancher, or twice" {
  with_server(() => {
    lab = pool_of_four()
    (pool, label) = (first_job(lab.tess), lab.label("A1"))
    expect take_job(lab.tess, pool).status() == 200
    held = lab.tess.get("/jobs?status=mine")
    expect held.int_at("jobs.0.samples.size") == 4
    for staff in [lab.tess, lab.vet] {
      expect refusal(reject_tube(staff, label)) == "409 already_claimed"
    }

    expect lab.tess.get("/jobs?status=mine").body == held.body
    expect lab.tess.post("/jobs/{pool}/release", "").status() == 200
    expect reject_tube(lab.ann, label).status() == 403
    expect refusal(cancel_tube(lab.ann, label)) == "409 not_expected"
    expect reject_tube(lab.vet, label, "lost").status() == 200
    expect refusal(reject_tube(lab.vet, label, each("lost", "damaged"))) == "409 too_late"
    expect refusal(cancel_tube(lab.ann, label)) == "409 not_expected"
    expect lab.tube("A1").text_at("reason") == "lost"
  })
}

test "a repeat's other sample gets a job that isn't one, and the first test still counts" {
  with_server(() => {
    lab = lab_with("A1 A2", check_in: false)
    expect lab.tess.post("/pools", "").status() == 200
    first = first_job(lab.tess)
    run_jobs(lab.tess, "unclear")
    expect lab.open_jobs() == [ListedJob { ..lab.job_of("A1 A2", 20), is_repeat: true }]

    expect lab.reject("A1").status() == 200
    expect lab.open_jobs() == [ListedJob { ..lab.job_of("A2", 100), is_repeat: false }]
    expect json.decode<ListedJob>(lab.tess.get("/jobs/{first}").body) == lab.job_of("A1 A2", 20)
    run_jobs(lab.tess, "negative")
    expect lab.totals() == "1 cleared, 1 rejected; 2 run, -1 saved"
  })
}

test "a tube that's lost from a job of one leaves no job, and its animal's next sample is pooled" {
  with_server(() => {
    lab = lab_with("A1", volume_ul: 110, check_in: false)
    lost = lab.label("A1")
    expect lab.reject("A1", "lost").status() == 200 and lab.open_jobs().is_empty()
    expect lab.totals() == "1 rejected; 0 run, 0 saved"
    expect lab.ann.get("/animals/A1").json_at("needs_new_sample") == "true"

    again = register(lab.ann, "A1")
    expect again.text_at("animals.0.status") == "waiting"
    expect ["label", "status", "reason"].map(
      field => again.text_at("animals.0.earlier_samples.0.{field}")
    ) == [lost, "rejected", "lost"]
  })
}

test "a tube can be rejected in any round, but not once it has no test left" {
  with_server(() => {
    lab = pool_of_four()
    run_jobs(lab.tess, "positive negative")
    expect lab.tube("A1").text_at("status") == "testing" and not has_field(lab.tube("A1"), "job")
    expect refusal(lab.reject("A1")) == "409 too_late"

    run_jobs(lab.tess, "positive positive")
    expect lab.reject("A4").status() == 200 and lab.open_jobs().is_empty()
    expect lab.totals() == "2 cleared, 1 carrier, 1 rejected; 4 run, -1 saved"
  })
}

test "tubes that are rejected from a pool keep their measured volumes, and can't come again" {
  with_server(() => {
    lab = lab_with("A1 A2 A3 A4")
    expect lab.arrive("A1 A2 A3 A4", 480).status() == 200
    for tag in ["A4", "A1"] { expect lab.reject(tag).status() == 200 }
    expect lab.open_jobs() == [lab.job_of("A2 A3", 20)]

    listed = lab.ann.get("/animals?status=rejected")
    expect listed.int_at("animals.size") == 2
    for i, tag in ["A1", "A4"] {
      expect listed.text_at("animals.{i}.tag") == tag
      expect listed.int_at("animals.{i}.volume_ul") == 500
      expect listed.int_at("animals.{i}.measured_ul") == 480
      expect listed.text_at("animals.{i}.reason") == "damaged"
    }

    expect lab.expected_labels().is_empty()
      and refusal(lab.arrive("A1")) == "409 not_expected tubes[0]"
  })
}

test "when a rejection and a claim cross, nobody holds a job with a rejected tube" {
  with_server(() => {
    lab = pool_of_four()
    (pool, label) = (first_job(lab.tess), lab.label("A1"))
    (rejected, claimed) = simulate(only: [], () => {
      tasks.all(() => reject_tube(lab.vet, label), () => take_job(lab.tess, pool))
    })

    if rejected.status() == 200 {
      expect refusal(claimed) == "409 withdrawn" and lab.open_jobs() == [lab.job_of("A2 A3 A4", 20)]
    } else {
      expect refusal(rejected) == "409 already_claimed" and claimed.status() == 200
      expect lab.open_jobs().is_empty() and lab.totals() == "4 testing; 0 run, 0 saved"
    }
  })
}

test "when several tubes of a pool are rejected at once, each is rejected once, and no other" {
  with_server(() => {
    lab = pool_of_four()
    labels = ["A1", "A2", "A2"].map(tag => lab.label(tag))
    replies = simulate(only: [], () => {
      tasks.map_index(3, i => reject_tube(lab.tess, labels[i]).status())
    })

    expect replies[0] == 200 and replies[1..].sorted() == [200, 409]
    expect lab.open_jobs() == [lab.job_of("A3 A4", 20)]
    expect lab.totals() == "2 testing, 2 rejected; 0 run, 0 saved"
  })
}

test "whatever fails, a tube and its job change together, and a retry gets the same answer" {
  set_time_limit(5m)
  with_server(() => {
    lab = pool_of_four()
    (keyed, label) = (lab.tess.with_header("idempotency-key", "k"), lab.label("A1"))
    carrying_on = [lab.job_of("A2 A3 A4", 20)]
    reply = simulate(() => reject_tube(keyed, label))
    if lab.tube("A1").text_at("status") == "rejected" {
      expect lab.open_jobs() == carrying_on
    } else {
      expect reply.end is not :status(200) and lab.open_jobs() == [lab.job_of("A1 A2 A3 A4", 20)]
    }

    expect reject_tube(keyed, label).status() == 200 and lab.open_jobs() == carrying_on
  })
}

// ## Animals whose tubes were rejected from a positive pool

// A3 and A4 have tested positive together, and A3 negative alone, so A4 is the likeliest carrier.
fn lab_with_broken_tube() -> Lab {
  lab = pool_of_four()
  run_jobs(lab.tess, "positive negative positive negative")
  expect lab.reject("A4").status() == 200
  lab
}

fn Lab.check_that_a4_is_tested_alone(self) {
  expect statuses(@ann) == "A1:cleared A2:cleared A3:flagged A4:rejected"
  expect register(@ann, "A4 B1 B2 B3").status() == 201
  expect @open_jobs() == [@job_of("A4", 100)]
  expect statuses(@ann).ends_with("A4:testing B1:waiting B2:waiting B3:waiting")
}

test "the likeliest carrier's next sample is tested alone" {
  with_server(() => lab_with_broken_tube().check_that_a4_is_tested_alone())
}

test "the likeliest carrier's next sample is tested alone, if an earlier release rejected its tube" {
  with_saved_lab(journals.broken_tube, lab => lab.check_that_a4_is_tested_alone())
}

test "all of its later samples are tested alone, whatever becomes of the positive pool" {
  with_server(() => {
    lab = pool_of_four()
    run_jobs(lab.tess, "positive")
    expect lab.reject("A4").status() == 200 and register(lab.ann, "A4").status() == 201
    expect lab.open_jobs().last() == lab.job_of("A4", 100) and lab.reject("A4").status() == 200
    run_jobs(lab.tess, "negative positive")
    expect statuses(lab.ann) == "A1:cleared A2:cleared A3:carrier A4:rejected"

    expect lab.set_up(check_in: true).status() == 200
    expect register(lab.ann, "A4").text_at("animals.0.status") == "expected"
    kill()
    start([])
    expect lab.arrive("A4").status() == 200 and lab.open_jobs() == [lab.job_of("A4", 100)]
  })
}

test "a pool that tests positive once a tube has left it says nothing about that animal" {
  with_server(() => {
    lab = pool_of_four()
    run_jobs(lab.tess, "unclear")
    expect lab.reject("A4").status() == 200
    run_jobs(lab.tess, "positive")
    expect register(lab.ann, "A4").text_at("animals.0.status") == "waiting"
  })
}

test "samples that an earlier release registered are still pooled, but those after them aren't" {
  with_saved_lab(journals.sampled_again, lab => {
    expect lab.arrive("A4").status() == 200 and lab.tess.post("/pools", "").status() == 200
    expect lab.open_jobs() == [lab.job_of("A3 A4", 20)]

    expect lab.reject("A4").status() == 200 and register(lab.ann, "A4").status() == 201
    expect lab.arrive("A4").status() == 200
    expect lab.open_jobs() == [lab.job_of("A3", 100), lab.job_of("A4", 100)]
  })
}

fn Lab.kinds_of_flag(self) -> List<Text> {
  all_pages(@vet, "/inconsistencies", "inconsistencies", "kind")
}

fn Lab.check_that_a4_is_blamed(self) {
  expect @kinds_of_flag() == ["some_tubes_rejected"]
  expect @vet.get("/inconsistencies").json_at("inconsistencies.0.pool.samples")
    == json.encode([@label("A3"), @label("A4")])
}

test "a flag blames the rejected tube, if the pool's other samples tested negative" {
  with_server(() => lab_with_broken_tube().check_that_a4_is_blamed())
}

test "a flag blames the rejected tube in a pool that an earlier release saved" {
  with_saved_lab(journals.broken_tube, lab => lab.check_that_a4_is_blamed())
}

test "a flag blames unclear tests only if a sample that isn't rejected stayed unclear" {
  (rejected, outcomes, kind) = each(
    ("A4", "negative unclear unclear", "some_parts_unclear"),
    ("A4", "negative unclear negative", "some_tubes_rejected"),
    ("A1 A2 A3 A4", "", "some_tubes_rejected"),
  )
  with_server(() => {
    lab = pool_of_four()
    run_jobs(lab.tess, "positive")
    for tag in rejected.words() { expect lab.reject(tag).status() == 200 }
    run_jobs(lab.tess, outcomes)
    expect lab.kinds_of_flag() == [kind]
  })
}
