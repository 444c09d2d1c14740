// Scenes in which staff reject a tube, or its rancher cancels it.
import json
import tasks
import server/scenarios { kill, start }
import ./journals { with_saved_lab }
import ./scenes {
  Arrived, Lab, ListedJob, admit, cancel_tube, first_job, handwritten, has_field, lab_with,
  pool_of_four, refusal, register, reject_tube, run_jobs, send_arrivals, sign_up, statuses,
  take_job, with_server,
}

with scenarios

// ## Before it's pooled

test "staff can reject a waiting tube, and it's then left out of the pool" {
  with_server(() => {
    lab = lab_with("A1 A2 A3", check_in: false)
    (label, reason) = (lab.label("A1"), each("lost", "damaged"))
    for other in [lab.ann, sign_up("vi")] {
      expect reject_tube(other, label).status() == 403
        and reject_tube(other, label, "").status() == 403
    }

    for wrong in ["cancelled", "too_little"] {
      expect reject_tube(lab.tess, label, wrong).status() == 400
    }

    expect reject_tube(lab.tess, "ZZZZZZZZZZ").status() == 404

    rejected = reject_tube(each(lab.tess, lab.vet), handwritten(label), reason)
    expect rejected.status() == 200 and rejected.body == lab.tube("A1").body
    expect rejected.text_at("status") == "rejected" and rejected.text_at("reason") == reason
    expect refusal(reject_tube(lab.tess, label)) == "409 too_late"
    expect lab.ann.get("/animals?status=rejected").text_at("animals.0.reason") == reason

    expect lab.tess.post("/pools", "").int_at("samples") == 2
    run_jobs(lab.tess, "negative")
    expect refusal(reject_tube(lab.tess, lab.label("A2"))) == "409 too_late"
    expect statuses(lab.ann) == "A1:rejected A2:cleared A3:cleared"
    expect lab.vet.get("/summary").int_at("samples.rejected") == 1
  })
}

test "a tube that's damaged or never comes holds up nobody" {
  with_server(() => {
    lab = lab_with("A1 A2 A3 A4 A5")
    _ = lab.arrive("A1 A2")
    damaged = lab.label("A1")
    expect reject_tube(lab.tess, damaged, "damaged").status() == 200
    expect reject_tube(lab.tess, lab.label("A5"), "lost").status() == 200
    _ = lab.arrive("A3 A4")
    expect lab.tess.post("/pools", "").status() == 200
    expect lab.open_jobs() == [lab.job_of("A2 A3 A4", 20)]
    expect refusal(reject_tube(lab.tess, damaged)) == "409 too_late"
    expect refusal(lab.arrive("A5")) == "409 not_expected tubes[0]"

    run_jobs(lab.tess, "negative")
    summary = lab.vet.get("/summary")
    expect summary.int_at("samples.cleared") == 3 and summary.int_at("samples.rejected") == 2
    expect summary.int_at("tests_run") == 1 and summary.int_at("tests_saved") == 2

    again = register(lab.ann, "A1")
    expect again.text_at("animals.0.status") == "expected"
    expect again.text_at("animals.0.earlier_samples.0.label") == damaged
    expect lab.arrive("A1").text_at("tubes.0.status") == "waiting"
  })
}

test "only its rancher can cancel a sample, and another can't tell its label from an unknown one" {
  with_server(() => {
    (lab, bo) = (lab_with("A1 A2 A3 A4"), admit("bo", "rancher"))
    _ = (lab.arrive("A2"), lab.arrive("A3", 100), lab.arrive("A4", 0))
    unknown = cancel_tube(bo, "ZZZZZZZZZZ")
    for tag in ["A1", "A2", "A3", "A4"] {
      refused = cancel_tube(bo, lab.label(tag))
      expect refused.status() == 404 and refused.body == unknown.body
    }

    for other in [lab.tess, lab.vet, sign_up("vi")] {
      expect cancel_tube(other, lab.label("A1")).status() == 403
    }

    expect refusal(cancel_tube(lab.ann, lab.label("A2"))) == "409 not_expected"
    expect cancel_tube(lab.ann, handwritten(lab.label("A1"))).text_at("label") == lab.label("A1")
    expect refusal(lab.arrive("A1")) == "409 not_expected tubes[0]"
    expect statuses(lab.ann) == "A1:rejected A2:waiting A3:testing A4:rejected"
  })
}

test "when a check-in, a cancellation and a rejection cross, the tube is rejected just once" {
  with_server(() => {
    lab = lab_with("A1 A2 A3 A4")
    _ = lab.arrive("A1 A2 A3")
    label = lab.label("A4")
    replies = simulate(only: [], () => {
      tasks.all(
        () => send_arrivals(lab.tess, [Arrived { label }]).status(),
        () => cancel_tube(lab.ann, label).status(),
        () => reject_tube(lab.vet, label).status(),
      )
    })

    if replies is (200, 409, 200) {
      expect lab.open_jobs() == [lab.job_of("A1 A2 A3", 20)]
    } else {
      expect replies is (409, 200, 409) | (409, 409, 200) and lab.open_jobs().is_empty()
    }

    expect lab.tube("A4").text_at("reason") == if replies.1 == 200 { "cancelled" } else { "lost" }
  })
}

test "when a waiting tube is rejected as its pool fills, it's in no open job either way" {
  with_server(() => {
    lab = lab_with("A1 A2 A3 A4")
    _ = lab.arrive("A1 A2 A3")
    (first, last) = (lab.label("A1"), Arrived { label: lab.label("A4") })
    replies = simulate(only: [], () => {
      tasks.all(
        () => reject_tube(lab.vet, first).status(),
        () => send_arrivals(lab.tess, [last]).status(),
      )
    })

    expect replies == (200, 200)
    if lab.open_jobs().is_empty() {
      expect statuses(lab.ann) == "A1:rejected A2:waiting A3:waiting A4:waiting"
    } else {
      expect statuses(lab.ann) == "A1:rejected A2:testing A3:testing A4:testing"
      expect lab.open_jobs() == [lab.job_of("A2 A3 A4", 20)]
    }
  })
}

// ## After it's pooled

fn Lab.check_that_three_carry_on(self) {
  pool = first_job(@tess)
  rejected = @reject("A2")
  expect rejected.status() == 200 and rejected.body == @tube("A2").body
  expect rejected.text_at("status") == "rejected" and rejected.text_at("reason") == "damaged"
  expect not has_field(rejected, "job")

  withdrawn = @tess.get("/jobs/{pool}")
  expect withdrawn.text_at("status") == "withdrawn" and withdrawn.int_at("draw_ul") == 0
  expect withdrawn.int_at("samples.size") == 4
  expect refusal(take_job(@tess, pool)) == "409 withdrawn"
  expect @open_jobs() == [@job_of("A1", 100), @job_of("A3 A4", 20)]
  run_jobs(@tess, "negative negative")

  kill()
  start([])
  expect statuses(@ann) == "A1:cleared A2:rejected A3:cleared A4:cleared"
  expect @totals() == "3 cleared, 1 rejected; 2 run, 1 saved"
}

test "a broken tube's job is withdrawn, and its other samples carry on" {
  with_server(() => pool_of_four().check_that_three_carry_on())
}

test "a tube can be rejected from a job that an earlier release saved" {
  with_saved_lab(journals.job_of_four, lab => lab.check_that_three_carry_on())
}

test "a tube can't be rejected while its job is claimed, or by its rancher, or twice" {
  with_server(() => {
    lab = pool_of_four()
    (pool, label) = (first_job(lab.tess), lab.label("A1"))
    expect take_job(lab.tess, pool).status() == 200
    held = lab.tess.get("/jobs?status=mine")
    expect held.int_at("jobs.0.samples.size") == 4
    for staff in [lab.tess, lab.vet] {
      expect refusal(reject_tube(staff, label)) == "409 already_claimed"
    }

    expect lab.tess.get("/jobs?status=mine").body == held.body
    expect lab.tess.post("/jobs/{pool}/release", "").status() == 200
    expect reject_tube(lab.ann, label).status() == 403
    expect refusal(cancel_tube(lab.ann, label)) == "409 not_expected"
    expect reject_tube(lab.vet, label, "lost").status() == 200
    expect refusal(reject_tube(lab.vet, label, each("lost", "damaged"))) == "409 too_late"
    expect refusal(cancel_tube(lab.ann, label)) == "409 not_expected"
    expect lab.tube("A1").text_at("reason") == "lost"
  })
}

test "a repeat's other sample gets a job that isn't one, and the first test still counts" {
  with_server(() => {
    lab = lab_with("A1 A2", check_in: false)
    expect lab.tess.post("/pools", "").status() == 200
    first = first_job(lab.tess)
    run_jobs(lab.tess, "unclear")
    expect lab.open_jobs() == [ListedJob { ..lab.job_of("A1 A2", 20), is_repeat: true }]

    expect lab.reject("A1").status() == 200
    expect lab.open_jobs() == [ListedJob { ..lab.job_of("A2", 100), is_repeat: false }]
    expect json.decode<ListedJob>(lab.tess.get("/jobs/{first}").body) == lab.job_of("A1 A2", 20)
    run_jobs(lab.tess, "negative")
    expect lab.totals() == "1 cleared, 1 rejected; 2 run, -1 saved"
  })
}

test "a tube can be rejected in any round, but not once it has no test left" {
  with_server(() => {
    lab = pool_of_four()
    run_jobs(lab.tess, "positive negative")
    expect lab.tube("A1").text_at("status") == "testing" and not has_field(lab.tube("A1"), "job")
    expect refusal(lab.reject("A1")) == "409 too_late"

    run_jobs(lab.tess, "positive positive")
    expect lab.reject("A4").status() == 200 and lab.open_jobs().is_empty()
    expect lab.totals() == "2 cleared, 1 carrier, 1 rejected; 4 run, -1 saved"
  })
}

test "tubes that are rejected from a pool keep their measured volumes, and can't come again" {
  with_server(() => {
    lab = lab_with("A1 A2 A3 A4")
    expect lab.arrive("A1 A2 A3 A4", 480).status() == 200
    for tag in ["A4", "A1"] { expect lab.reject(tag).status() == 200 }
    expect lab.open_jobs() == [lab.job_of("A2 A3", 20)]

    listed = lab.ann.get("/animals?status=rejected")
    expect listed.int_at("animals.size") == 2
    for i, tag in ["A1", "A4"] {
      expect listed.text_at("animals.{i}.tag") == tag
      expect listed.int_at("animals.{i}.volume_ul") == 500
      expect listed.int_at("animals.{i}.measured_ul") == 480
      expect listed.text_at("animals.{i}.reason") == "damaged"
    }

    expect lab.expected_labels().is_empty()
      and refusal(lab.arrive("A1")) == "409 not_expected tubes[0]"
  })
}

test "when a rejection and a claim cross, nobody holds a job with a rejected tube" {
  with_server(() => {
    lab = pool_of_four()
    (pool, label) = (first_job(lab.tess), lab.label("A1"))
    (rejected, claimed) = simulate(only: [], () => {
      tasks.all(() => reject_tube(lab.vet, label), () => take_job(lab.tess, pool))
    })

    if rejected.status() == 200 {
      expect refusal(claimed) == "409 withdrawn" and lab.open_jobs() == [lab.job_of("A2 A3 A4", 20)]
    } else {
      expect refusal(rejected) == "409 already_claimed" and claimed.status() == 200
      expect lab.open_jobs().is_empty() and lab.totals() == "4 testing; 0 run, 0 saved"
    }
  })
}

test "when several tubes of a pool are rejected at once, each is rejected once, and no other" {
  with_server(() => {
    lab = pool_of_four()
    labels = ["A1", "A2", "A2"].map(tag => lab.label(tag))
    replies = simulate(only: [], () => {
      tasks.map_index(3, i => reject_tube(lab.tess, labels[i]).status())
    })

    expect replies[0] == 200 and replies[1..].sorted() == [200, 409]
    expect lab.open_jobs() == [lab.job_of("A3 A4", 20)]
    expect lab.totals() == "2 testing, 2 rejected; 0 run, 0 saved"
  })
}

test "whatever fails, a tube and its job change together, and a retry gets the same answer" {
  set_time_limit(5m)
  with_server(() => {
    lab = pool_of_four()
    (keyed, label) = (lab.tess.with_header("idempotency-key", "k"), lab.label("A1"))
    carrying_on = [lab.job_of("A2 A3 A4", 20)]
    reply = simulate(() => reject_tube(keyed, label))
    if lab.tube("A1").text_at("status") == "rejected" {
      expect lab.open_jobs() == carrying_on
    } else {
      expect reply.end is not :status(200) and lab.open_jobs() == [lab.job_of("A1 A2 A3 A4", 20)]
    }

    expect reject_tube(keyed, label).status() == 200 and lab.open_jobs() == carrying_on
  })
}
