// Scenes about an animal's next sample, and whether it's pooled or tested alone.
import tasks
import server/scenarios { kill, start }
import ./journals { with_saved_lab }
import ./scenes {
  Lab, admit, all_pages, cancel_tube, lab_with, lab_with_broken_tube, open_lab, pool_of_four,
  refusal, register, reject_tube, run_jobs, statuses, with_server,
}

with scenarios

// ## After a flag

test "a flagged animal needs a new sample, which is tested alone" {
  with_server(() => {
    _ = open_lab(dilution_limit: 2)
    (ann, tess) = (admit("ann", "rancher"), admit("tess", "technician"))
    _ = register(ann, "a b")
    run_jobs(tess, "positive negative negative")
    expect statuses(ann) == "a:flagged b:flagged"
    expect ann.get("/animals/a").json_at("needs_new_sample") == "true"

    expect register(ann, "a b").status() == 201
    run_jobs(tess, "positive unclear unclear")
    expect statuses(ann) == "a:carrier b:inconclusive"
    expect register(ann, "b").text_at("animals.0.earlier_samples.0.status") == "flagged"
  })
}

test "a flagged animal's next sample is tested alone, though one was cancelled in between" {
  with_server(() => {
    (lab, bo) = (lab_with("A1 A2 A3 A4"), admit("bo", "rancher"))
    _ = lab.arrive("A1 A2 A3 A4")
    run_jobs(lab.tess, "positive negative negative")
    expect statuses(lab.ann) == "A1:flagged A2:flagged A3:flagged A4:flagged"
    expect register(lab.ann, "A1").text_at("animals.0.status") == "expected"
    expect refusal(register(lab.ann, "A1")) == "409 already_sampled samples[0]"

    second = lab.label("A1")
    expect cancel_tube(bo, second).status() == 404
    cancelled = cancel_tube(lab.ann, second)
    expect cancelled.status() == 200 and cancelled.text_at("status") == "rejected"
    expect cancelled.text_at("reason") == "cancelled"

    expect register(lab.ann, "A1").status() == 201
    expect lab.arrive("A1").status() == 200 and lab.open_jobs() == [lab.job_of("A1", 100)]
    for label in [second, lab.label("A1")] {
      expect refusal(cancel_tube(lab.ann, label)) == "409 not_expected"
    }
  })
}

test "when two new samples of a flagged animal cross, one is taken and the old one is kept" {
  with_server(() => {
    _ = open_lab(dilution_limit: 2)
    (ann, tess) = (admit("ann", "rancher"), admit("tess", "technician"))
    first_label = register(ann, "a b").text_at("animals.0.label")
    run_jobs(tess, "positive negative negative")
    expect register(ann, "a a").text_at("message") == "samples[1]: the tag is given twice"

    replies = simulate(only: [], () => tasks.map_index(2, _ => register(ann, "a").status()))
    expect replies.sorted() == [201, 409]
    animal = ann.get("/animals/a")
    expect animal.int_at("earlier_samples.size") == 1
    expect animal.text_at("earlier_samples.0.label") == first_label
    expect all_pages(tess, "/jobs", "jobs", "samples.0") == [animal.text_at("label")]
  })
}

// ## After a rejection

test "a rejected sample's successor is pooled like a first sample" {
  with_server(() => {
    lab = lab_with("A1", check_in: false)
    for reason in ["lost", "damaged"] {
      expect reject_tube(lab.tess, lab.label("A1"), reason).status() == 200
      expect register(lab.ann, "A1").text_at("animals.0.status") == "waiting"
    }

    animal = lab.ann.get("/animals/A1")
    expect animal.text_at("earlier_samples.0.reason") == "lost"
    expect animal.text_at("earlier_samples.1.reason") == "damaged"
  })
}

test "a tube that's lost from a job of one leaves no job, and its animal's next sample is pooled" {
  with_server(() => {
    lab = lab_with("A1", volume_ul: 110, check_in: false)
    lost = lab.label("A1")
    expect lab.reject("A1", "lost").status() == 200 and lab.open_jobs().is_empty()
    expect lab.totals() == "1 rejected; 0 run, 0 saved"
    expect lab.ann.get("/animals/A1").json_at("needs_new_sample") == "true"

    again = register(lab.ann, "A1")
    expect again.text_at("animals.0.status") == "waiting"
    expect ["label", "status", "reason"].map(
      field => again.text_at("animals.0.earlier_samples.0.{field}")
    ) == [lost, "rejected", "lost"]
  })
}

test "a pool that tests positive once a tube has left it says nothing about that animal" {
  with_server(() => {
    lab = pool_of_four()
    run_jobs(lab.tess, "unclear")
    expect lab.reject("A4").status() == 200
    run_jobs(lab.tess, "positive")
    expect register(lab.ann, "A4").text_at("animals.0.status") == "waiting"
  })
}

// ## After a rejection from a positive pool

fn Lab.check_that_a4_is_tested_alone(self) {
  expect statuses(@ann) == "A1:cleared A2:cleared A3:flagged A4:rejected"
  expect register(@ann, "A4 B1 B2 B3").status() == 201
  expect @open_jobs() == [@job_of("A4", 100)]
  expect statuses(@ann).ends_with("A4:testing B1:waiting B2:waiting B3:waiting")
}

test "the likeliest carrier's next sample is tested alone" {
  with_server(() => lab_with_broken_tube().check_that_a4_is_tested_alone())
}

test "the likeliest carrier's next sample is tested alone, if an earlier release rejected its tube" {
  with_saved_lab(journals.broken_tube, lab => lab.check_that_a4_is_tested_alone())
}

test "all of its later samples are tested alone, whatever becomes of the positive pool" {
  with_server(() => {
    lab = pool_of_four()
    run_jobs(lab.tess, "positive")
    expect lab.reject("A4").status() == 200 and register(lab.ann, "A4").status() == 201
    expect lab.open_jobs().last() == lab.job_of("A4", 100) and lab.reject("A4").status() == 200
    run_jobs(lab.tess, "negative positive")
    expect statuses(lab.ann) == "A1:cleared A2:cleared A3:carrier A4:rejected"

    expect lab.set_up(check_in: true).status() == 200
    expect register(lab.ann, "A4").text_at("animals.0.status") == "expected"
    kill()
    start([])
    expect lab.arrive("A4").status() == 200 and lab.open_jobs() == [lab.job_of("A4", 100)]
  })
}

test "samples that an earlier release registered are still pooled, but those after them aren't" {
  with_saved_lab(journals.sampled_again, lab => {
    expect lab.arrive("A4").status() == 200 and lab.tess.post("/pools", "").status() == 200
    expect lab.open_jobs() == [lab.job_of("A3 A4", 20)]

    expect lab.reject("A4").status() == 200 and register(lab.ann, "A4").status() == 201
    expect lab.arrive("A4").status() == 200
    expect lab.open_jobs() == [lab.job_of("A3", 100), lab.job_of("A4", 100)]
  })
}
