// Scenes in which the veterinarian corrects the dilution limit while jobs are out.
import tasks
import server/scenarios
import ./journals { with_saved_lab }
import ./scenes {
  Lab, first_job, lab_with, refusal, register, run_and_saved, run_jobs, send_result, statuses,
  take_job, with_server,
}

with scenarios

// The limit is 8, and Ann's eight samples are in one open job, whose id this also returns.
fn pool_of_eight(volume_ul: Int = 500) -> (Lab, Text) {
  lab = Lab()
  expect lab.set_up(limit: 8).status() == 200
  expect register(lab.ann, "a b c d e f g h", volume_ul).status() == 201
  (lab, first_job(lab.tess))
}

fn Lab.status_of_job(self, id: Str) -> Text { @tess.get("/jobs/{id}").text_at("status") }

// Lists the open jobs, each as its number of samples and its draw.
fn Lab.on_offer(self) -> Text {
  @open_jobs().map(job => "{job.samples.size}x{job.draw_ul}").join(" ")
}

fn Lab.count(self, status: Str) -> Int {
  @ann.get("/animals?status={status}").int_at("animals.size")
}

test "a pool that's known to be too dilute clears nobody" {
  with_server(() => {
    (lab, pool) = pool_of_eight()
    _ = take_job(lab.tess, pool)
    corrected = lab.set_up(limit: 3)
    _ = send_result(lab.tess, pool, "negative")
    expect lab.count("cleared") == 0
    expect corrected.status() == 200 and lab.on_offer() == "2x20 2x20 2x20 2x20"
  })
}

test "an open job that's over the new limit is withdrawn, and halved until it fits" {
  with_server(() => {
    (lab, pool) = pool_of_eight()
    labels = lab.open_jobs()[0].samples
    expect lab.set_up(limit: 3).int_at("pool_size") == 3
    expect lab.status_of_job(pool) == "withdrawn"
    expect lab.tess.get("/jobs/{pool}").int_at("draw_ul") == 0
    for reply in [
      take_job(lab.tess, pool),
      send_result(lab.tess, pool, "negative"),
      lab.tess.post("/jobs/{pool}/release", ""),
      lab.vet.post("/jobs/{pool}/write-off", ""),
    ] {
      expect refusal(reply) == "409 withdrawn"
    }

    expect lab.on_offer() == "2x20 2x20 2x20 2x20"
    expect lab.open_jobs().flat_map(job => job.samples) == labels
    run_jobs(lab.tess, "negative negative negative negative")
    expect lab.count("cleared") == 8 and run_and_saved(lab.vet) == (4, 4)
    expect lab.set_up(limit: 3, pooled_ul: 30).status() == 200
  })
}

test "a lower limit pools the waiting samples that now fill a pool" {
  with_server(() => {
    lab = lab_with("A1 A2 A3", check_in: false)
    expect statuses(lab.ann) == "A1:waiting A2:waiting A3:waiting"
    expect lab.set_up(limit: 2).status() == 200 and lab.open_jobs() == [lab.job_of("A1 A2", 20)]
    expect statuses(lab.ann) == "A1:testing A2:testing A3:waiting"

    expect lab.tess.post("/pools", "").int_at("samples") == 1
    expect lab.open_jobs() == [lab.job_of("A1 A2", 20), lab.job_of("A3", 100)]
    run_jobs(lab.tess, "negative positive")
    expect statuses(lab.ann) == "A1:cleared A2:cleared A3:carrier" and lab.open_jobs().is_empty()
    expect run_and_saved(lab.vet) == (2, 1)
  })
}

test "a withdrawn job draws nothing" {
  with_server(() => {
    (lab, _) = pool_of_eight(volume_ul: 120)
    expect lab.set_up(limit: 4).status() == 200 and lab.on_offer() == "4x20 4x20"
    run_jobs(lab.tess, "positive")
    expect lab.on_offer() == "4x20 1x100 1x100 1x100 1x100"
  })
}

test "a claimed job that's too large and ends as unclear is split, and never repeated" {
  (volume_ul, ending) = (each(500, 120), each("negative", "unclear", "write-off"))
  with_server(() => {
    (lab, pool) = pool_of_eight(volume_ul)
    _ = take_job(lab.tess, pool)
    expect lab.set_up(limit: 4).status() == 200
    ended = if ending == "write-off" {
      lab.vet.post("/jobs/{pool}/write-off", "")
    } else {
      send_result(lab.tess, pool, ending)
    }

    expect ended.status() == 200 and ended.text_at("outcome") == "unclear"
    expect lab.count("testing") == 8 and not lab.open_jobs().any(job => job.is_repeat)
    if volume_ul == 120 {
      expect lab.on_offer() == "1x100 1x100 1x100 1x100 1x100 1x100 1x100 1x100"
      return
    }

    expect lab.on_offer() == "4x20 4x20"
    run_jobs(lab.tess, "negative negative")
    expect lab.count("cleared") == 8 and run_and_saved(lab.vet) == (3, 5)
  })
}

test "the jobs that replace a positive pool's parts are its parts too" {
  with_server(() => {
    (lab, _) = pool_of_eight()
    run_jobs(lab.tess, "positive")
    expect lab.on_offer() == "4x20 4x20"
    expect lab.set_up(limit: 2).status() == 200 and lab.on_offer() == "2x20 2x20 2x20 2x20"
    run_jobs(lab.tess, "negative negative negative negative")
    expect lab.count("flagged") == 8 and run_and_saved(lab.vet).0 == 5

    listed = lab.vet.get("/inconsistencies")
    expect listed.int_at("inconsistencies.size") == 1
    expect listed.text_at("inconsistencies.0.kind") == "all_parts_negative"
    expect listed.int_at("inconsistencies.0.parts.size") == 4
    for i in 0..4 {
      expect listed.int_at("inconsistencies.0.parts.{i}.samples.size") == 2
    }
  })
}

test "a claimed job that's too large is withdrawn once it's released" {
  with_server(() => {
    (lab, pool) = pool_of_eight()
    _ = take_job(lab.tess, pool)
    expect refusal(lab.set_up(limit: 3, pooled_ul: 30)) == "409 lab_busy"
    expect lab.vet.get("/settings").int_at("assay.dilution_limit") == 8

    expect lab.set_up(limit: 3).status() == 200
    expect lab.status_of_job(pool) == "claimed" and lab.on_offer() == ""
    expect lab.tess.post("/jobs/{pool}/release", "").text_at("status") == "withdrawn"
    expect lab.on_offer() == "2x20 2x20 2x20 2x20"
    expect lab.set_up(limit: 8).status() == 200 and lab.on_offer() == "2x20 2x20 2x20 2x20"
  })
}

test "a positive counts, though its pool was too large" {
  with_server(() => {
    (lab, pool) = pool_of_eight()
    _ = take_job(lab.tess, pool)
    expect lab.set_up(limit: 3).status() == 200
    expect send_result(lab.tess, pool, "positive").text_at("outcome") == "positive"
    expect lab.on_offer() == "2x20 2x20 2x20 2x20"
  })
}

test "a pool stays too large, though the limit is raised again before it ends" {
  with_server(() => {
    (lab, pool) = pool_of_eight()
    _ = take_job(lab.tess, pool)
    for limit in [3, 16, 8] { expect lab.set_up(limit).status() == 200 }
    expect send_result(lab.tess, pool, "negative").text_at("outcome") == "unclear"
    expect lab.on_offer() == "2x20 2x20 2x20 2x20"
  })
}

test "a repeat that's withdrawn is replaced by jobs that aren't repeats" {
  with_server(() => {
    (lab, _) = pool_of_eight()
    run_jobs(lab.tess, "unclear")
    expect lab.open_jobs().map(job => job.is_repeat) == [true]
    expect lab.set_up(limit: 7).status() == 200
    expect lab.open_jobs().map(job => job.is_repeat) == [false, false]
    run_jobs(lab.tess, "unclear")
    expect lab.open_jobs().map(job => job.is_repeat) == [false, true]
  })
}

test "a negative that was reported before the limit fell still stands" {
  with_server(() => {
    (lab, _) = pool_of_eight()
    run_jobs(lab.tess, "positive negative")
    expect lab.set_up(limit: 2).status() == 200 and lab.on_offer() == "2x20 2x20"
    run_jobs(lab.tess, "positive")
    expect lab.count("cleared") == 4
    expect lab.set_up(limit: 1).status() == 200 and lab.count("cleared") == 4
    expect lab.on_offer() == "1x100 1x100 1x100 1x100"
  })
}

test "a job that was saved before jobs could be withdrawn is withdrawn too" {
  with_saved_lab(journals.pool_of_eight, lab => {
    pool = first_job(lab.tess)
    expect lab.set_up(limit: 3).int_at("pool_size") == 3
    expect take_job(lab.tess, pool).text_at("error") == "withdrawn"
    run_jobs(lab.tess, "negative negative negative negative")
    summary = lab.vet.get("/summary")
    expect summary.int_at("samples.cleared") == 8 and summary.int_at("tests_saved") == 4
  })
}

test "when a claim and a lower limit cross, the job is either held or withdrawn" {
  with_server(() => {
    (lab, pool) = pool_of_eight()
    replies = simulate(only: [], () => {
      tasks.all(() => take_job(lab.tess, pool).status(), () => lab.set_up(limit: 4).status())
    })

    expect replies is (200 | 409, 200)
    if replies.0 == 200 {
      expect send_result(lab.tess, pool, "negative").text_at("outcome") == "unclear"
    }

    expect lab.on_offer() == "4x20 4x20"
  })
}

test "when a negative and a lower limit cross, animals are cleared only if it was taken as negative" {
  with_server(() => {
    (lab, pool) = pool_of_eight()
    _ = take_job(lab.tess, pool)
    (outcome, status) = simulate(only: [], () => {
      tasks.all(
        () => send_result(lab.tess, pool, "negative").text_at("outcome"),
        () => lab.set_up(limit: 4).status(),
      )
    })

    expect status == 200
    expect (lab.count("cleared"), lab.on_offer())
      == if outcome == "negative" { (8, "") } else { (0, "4x20 4x20") }
  })
}

test "whatever fails, the limit and the jobs change together" {
  set_time_limit(5m)
  with_server(() => {
    (lab, _) = pool_of_eight()
    reply = simulate(() => lab.set_up(limit: 4))
    limit = lab.vet.get("/settings").int_at("assay.dilution_limit")
    if reply.end is :status(200) { expect limit == 4 }
    expect lab.on_offer() == if limit == 4 { "4x20 4x20" } else { "8x20" }
  })
}
