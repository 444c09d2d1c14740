// Scenes in which samples are expected until staff check their tubes in.
import tasks
import server/scenarios { kill, start }
import ./journals { with_saved_lab }
import ./scenes {
  Arrived, Lab, ListedJob, admit, first_job, handwritten, has_field, lab_with, label_of, refusal,
  register, reject_tube, run_jobs, send_arrivals, settings_body, sign_up, statuses, with_server,
}

with scenarios

test "with check-in, a new sample is expected, and is refused as it was without" {
  with_server(() => {
    lab = lab_with("A1 A2 A3 A4")
    expect statuses(lab.ann) == "A1:expected A2:expected A3:expected A4:expected"
    expect lab.ann.get("/animals?status=expected").int_at("animals.size") == 4
    expect lab.vet.get("/summary").int_at("samples.expected") == 4
    expect refusal(register(lab.ann, "A5", volume_ul: 99)) == "422 too_little samples[0]"
    expect refusal(register(lab.ann, "A5 A1")) == "409 already_sampled samples[1]"

    expect lab.tess.post("/pools", "").int_at("samples") == 0
    jobs = lab.tess.get("/jobs")
    expect jobs.int_at("jobs.size") == 0 and jobs.int_at("waiting_samples") == 0

    expect reject_tube(lab.tess, lab.label("A2")).text_at("reason") == "lost"
    expect lab.expected_labels() == ["A1", "A3", "A4"].map(tag => lab.label(tag))
  })
}

test "check-in starts off, and is kept by settings that don't mention it" {
  with_server(() => {
    lab = Lab()
    expect lab.set_up().json_at("check_in") == "false"
    for check_in in [true, false] {
      expect lab.set_up(check_in: check_in).status() == 200
      expect lab.set_up().json_at("check_in") == "{check_in}"
    }
  })
}

test "pools fill in the order that tubes arrive" {
  with_server(() => {
    (lab, bo) = (lab_with("A1 A2 A3 A4"), admit("bo", "rancher"))
    _ = register(bo, "B1 B2")
    labels = [
      lab.label("A1"),
      label_of(bo, "B1"),
      lab.label("A2"),
      label_of(bo, "B2"),
      lab.label("A3"),
    ]
    tubes = labels.map(label => Arrived { label })
    first = send_arrivals(lab.tess, tubes[..3])
    for i in 0..3 { expect first.text_at("tubes.{i}.status") == "waiting" }

    second = send_arrivals(lab.tess, tubes[3..])
    expect second.status() == 200 and second.text_at("tubes.0.job") == first_job(lab.tess)
    expect lab.open_jobs() == [ListedJob { samples: labels[..4], draw_ul: 20, is_repeat: false }]
    run_jobs(lab.tess, "negative")

    kill()
    start([])
    summary = lab.vet.get("/summary")
    expect ["cleared", "waiting", "expected"].map(status => summary.int_at("samples.{status}"))
      == [4, 1, 1]
    expect summary.int_at("tests_saved") == 3
  })
}

test "a tube waits, is tested alone or is rejected, by what's measured in it" {
  with_server(() => {
    lab = lab_with("A1 A2 A3 A4 A5")
    measured = [("A1", 120), ("A2", 119), ("A3", 100), ("A4", 99), ("A5", 0)]
    tubes = measured.map(((tag, ul)) => Arrived { label: lab.label(tag), measured_ul: ul })
    expect send_arrivals(lab.vet, tubes).text_at("tubes.3.reason") == "too_little"
    expect statuses(lab.ann) == "A1:waiting A2:testing A3:testing A4:rejected A5:rejected"
    expect lab.open_jobs() == [lab.job_of("A2", 100), lab.job_of("A3", 100)]
    expect lab.ann.get("/animals/A4").json_at("needs_new_sample") == "true"

    expect reject_tube(lab.tess, lab.label("A1")).int_at("measured_ul") == 120
    for (tag, ul) in measured {
      for shown in [lab.tube(tag), lab.ann.get("/animals/{tag}")] {
        expect shown.int_at("volume_ul") == 500 and shown.int_at("measured_ul") == ul
      }
    }

    expect lab.ann.get("/animals/A4").text_at("reason") == "too_little"
    again = register(lab.ann, "A4")
    expect again.int_at("animals.0.earlier_samples.0.measured_ul") == 99
    expect not has_field(lab.tube("A4"), "measured_ul")
  })
}

test "a positive pool is split by its measured volumes" {
  (volume_ul, measured_ul, parts, draw_ul) =
    each((500, 120, "A1,A2,A3,A4", 100), (120, 500, "A1 A2,A3 A4", 20))
  with_server(() => {
    lab = lab_with("A1 A2 A3 A4", volume_ul)
    expect lab.arrive("A1 A2 A3 A4", measured_ul).status() == 200
    run_jobs(lab.tess, "positive")
    expect lab.open_jobs() == parts.split(',').map(tags => lab.job_of(tags, draw_ul))
  })
}

test "if one tube is refused, the refusal says which, and none is checked in" {
  with_server(() => {
    lab = lab_with("A1 A2 A3 A4")
    a1 = Arrived { label: lab.label("A1") }
    for (label, status) in [
      ("ZZZZZZZZZZ", 404),
      ("", 404),
      ("\u{0}", 404),
      ("Z".repeat(100_000), 404),
      (a1.label, 400),
      (handwritten(a1.label), 400),
    ] {
      refused = send_arrivals(lab.tess, [a1, Arrived { label }])
      expect refused.status() == status and refused.text_at("field") == "tubes[1]"
    }

    too_many = List.filled_by(1_001, i => Arrived { label: "{i}" })
    for tubes in [[], too_many] { expect send_arrivals(lab.tess, tubes).status() == 400 }
    for measured_ul in [-1, 1_000_001] { expect lab.arrive("A1", measured_ul).status() == 400 }
    for other in [lab.ann, sign_up("vi")] {
      expect send_arrivals(other, [a1]).status() == 403 and send_arrivals(other, []).status() == 403
    }

    expect lab.tube("A1").text_at("status") == "expected"
    arrived = send_arrivals(lab.tess, [Arrived { label: handwritten(a1.label) }])
    expect arrived.status() == 200 and arrived.text_at("tubes.0.label") == a1.label

    expect refusal(lab.arrive("A2 A1")) == "409 not_expected tubes[1]"
    expect statuses(lab.ann) == "A1:waiting A2:expected A3:expected A4:expected"
  })
}

test "a check-in is refused for a label that's given twice, and then for its first bad entry" {
  with_server(() => {
    lab = lab_with("A1 A2")
    expect lab.arrive("A1").status() == 200
    (a1, a2, unknown) = (lab.label("A1"), lab.label("A2"), "ZZZZZZZZZZ")
    for (labels, expected) in [
      ([a2, a1, unknown], "409 not_expected tubes[1]"),
      ([a2, unknown, a1], "404 not_found tubes[1]"),
      ([unknown, a2, a2], "400 bad_request tubes[2]"),
    ] {
      expect refusal(send_arrivals(lab.tess, labels.map(label => Arrived { label }))) == expected
    }

    expect statuses(lab.ann) == "A1:waiting A2:expected"
  })
}

test "an expected tube holds up no change of settings, and goes by those in force when it arrives" {
  with_server(() => {
    lab = lab_with("A1", volume_ul: 130)
    expect lab.set_up(pooled_ul: 50).json_at("check_in") == "true"
    expect lab.set_up(pooled_ul: 50, check_in: false).json_at("check_in") == "false"
    _ = register(lab.ann, "A2")
    expect statuses(lab.ann) == "A1:expected A2:waiting"
    expect lab.arrive("A1").status() == 200 and lab.open_jobs() == [lab.job_of("A1", 100)]
  })
}

test "a tube that isn't measured is rejected if the draw has outgrown its registered volume" {
  with_server(() => {
    lab = lab_with("A1", volume_ul: 130)
    expect lab.vet.put("/settings", settings_body(4, individual_ul: 131)).status() == 200
    arrived = lab.arrive("A1")
    expect arrived.text_at("tubes.0.reason") == "too_little"
      and not has_field(arrived, "measured_ul")
  })
}

test "whatever fails, tubes are checked in together, and a retry doesn't do it twice" {
  set_time_limit(5m)
  with_server(() => {
    lab = lab_with("A1 A2 A3")
    keyed = lab.tess.with_header("idempotency-key", "k")
    tubes = [("A1", 120), ("A2", 100), ("A3", 0)].map(((tag, ul)) => Arrived {
      label: lab.label(tag),
      measured_ul: ul,
    })

    reply = simulate(() => send_arrivals(keyed, tubes))
    checked_in = "A1:waiting A2:testing A3:rejected"
    if statuses(lab.ann) != checked_in {
      expect reply.end is not :status(200)
      expect statuses(lab.ann) == "A1:expected A2:expected A3:expected"
    }

    expect send_arrivals(keyed, tubes).status() == 200 and statuses(lab.ann) == checked_in
    expect lab.open_jobs() == [lab.job_of("A2", 100)]
  })
}

test "samples that were saved before there was a check-in carry on as they are" {
  earlier_pool = "06647f7715e6252d69be3c891cbbdd72-0"
  with_saved_lab(journals.five_samples, lab => {
    expect lab.vet.get("/settings").json_at("check_in") == "false"
    expect lab.tess.get("/tubes").int_at("tubes.size") == 0
    expect lab.tube("A1").text_at("status") == "testing"
    expect lab.tube("A1").text_at("job") == earlier_pool and first_job(lab.tess) == earlier_pool
    expect lab.tess.get("/jobs/{earlier_pool}").int_at("samples.size") == 4

    expect reject_tube(lab.tess, lab.label("A5")).status() == 200
    expect lab.tess.get("/jobs").int_at("waiting_samples") == 0
    run_jobs(lab.tess, "negative")
    expect statuses(lab.ann) == "A1:cleared A2:cleared A3:cleared A4:cleared A5:rejected"
  })
}
