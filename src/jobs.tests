import tasks
import server/scenarios
import ./scenes {
  admit, all_pages, first_job, open_lab, register, run_jobs, send_result, statuses, take_job,
  with_server,
}

with scenarios

test "a positive pool is split until its carrier is found" {
  with_server(() => {
    _ = open_lab(dilution_limit: 4)
    (ann, bo, tess) = (admit("ann", "rancher"), admit("bo", "rancher"), admit("tess", "technician"))
    label = register(ann, "a b").text_at("animals.0.label")
    _ = register(bo, "c d")

    pool = tess.get("/jobs/{first_job(tess)}")
    expect pool.text_at("samples.0") == label and pool.int_at("samples.size") == 4
    expect pool.int_at("draw_ul") == 10

    run_jobs(tess, "positive negative")
    expect statuses(ann) == "a:testing b:testing"
    run_jobs(tess, "positive negative")
    expect statuses(ann) == "a:cleared b:cleared" and statuses(bo) == "c:testing d:testing"
    expect tess.get("/jobs").int_at("jobs.0.draw_ul") == 50
    run_jobs(tess, "positive")
    expect statuses(bo) == "c:cleared d:carrier"
    expect tess.get("/jobs").int_at("jobs.size") == 0
    expect register(bo, each("c", "d")).text_at("error") == "already_sampled"
  })
}

test "only the technician who has a job can report it, and only once" {
  with_server(() => {
    (vet, ann) = (open_lab(dilution_limit: 2), admit("ann", "rancher"))
    (tess, tom) = (admit("tess", "technician"), admit("tom", "technician"))
    _ = register(ann, "a b")
    id = first_job(tess)
    expect send_result(tess, id, "negative").text_at("error") == "not_claimed"
    for other in [vet, ann] { expect take_job(other, id).status() == 403 }

    expect take_job(tess, id).text_at("status") == "claimed"
    expect tess.get("/jobs").int_at("jobs.size") == 0
    expect tess.get("/jobs?status=mine").text_at("jobs.0.id") == id
    expect tom.get("/jobs?status=mine").int_at("jobs.size") == 0
    expect vet.get("/jobs?status=claimed").text_at("jobs.0.id") == id

    for other in [vet, ann, tom] { expect send_result(other, id, "negative").status() == 403 }
    expect send_result(tess, id, "maybe").status() == 400
    expect send_result(tess, id, "negative").text_at("outcome") == "negative"
    expect send_result(tess, id, "positive").text_at("error") == "already_reported"
    for wrong in ["x", "{id}9", "{id}-", "-0"] { expect take_job(tess, wrong).status() == 404 }
  })
}

test "when three technicians claim a job at once, one gets it" {
  with_server(() => {
    _ = open_lab(dilution_limit: 2)
    _ = register(admit("ann", "rancher"), "a b")
    technicians = ["tess", "tom", "tia"].map(name => admit(name, "technician"))
    id = first_job(technicians[0])
    replies =
      simulate(only: [], () => tasks.map_index(3, i => take_job(technicians[i], id).status()))
    expect replies.sorted() == [200, 409, 409]
  })
}

test "a released job uses none of its samples, and one that's written off does" {
  with_server(() => {
    (vet, ann) = (open_lab(dilution_limit: 2), admit("ann", "rancher"))
    (tess, tom) = (admit("tess", "technician"), admit("tom", "technician"))
    _ = register(ann, "a b", volume_ul: 60)
    id = first_job(tess)
    expect vet.post("/jobs/{id}/write-off", "").text_at("error") == "not_claimed"

    _ = take_job(tess, id)
    expect tom.post("/jobs/{id}/release", "").status() == 403
    expect tess.post("/jobs/{id}/release", "").text_at("status") == "open"

    expect take_job(tom, id).status() == 200
    expect tess.post("/jobs/{id}/write-off", "").status() == 403
    expect vet.post("/jobs/{id}/write-off", "").text_at("outcome") == "unclear"
    expect send_result(tom, id, "negative").status() == 409

    // Just enough is left to test each alone.
    left = tess.get("/jobs")
    expect left.int_at("jobs.size") == 2 and left.int_at("jobs.0.samples.size") == 1
  })
}

test "when a result and a write-off cross, just one of them counts" {
  with_server(() => {
    (vet, ann, tess) =
      (open_lab(dilution_limit: 1), admit("ann", "rancher"), admit("tess", "technician"))
    _ = register(ann, "a", volume_ul: 50)
    id = first_job(tess)
    _ = take_job(tess, id)
    (reported, written_off) = simulate(only: [], () => {
      tasks.all(
        () => send_result(tess, id, "positive").status(),
        () => vet.post("/jobs/{id}/write-off", "").status(),
      )
    })

    expect (reported, written_off) is (200, 409) | (409, 200)
    expect statuses(ann) == if reported == 200 { "a:carrier" } else { "a:inconclusive" }
  })
}

test "every open job is on one page, oldest first" {
  with_server(() => {
    _ = open_lab(dilution_limit: 1)
    (ann, tess) = (admit("ann", "rancher"), admit("tess", "technician"))
    _ = register(ann, List.filled_by(53, i => i.zero_pad(2)).join(" "))
    labels = all_pages(ann, "/animals", "animals", "label")
    expect labels.size == 53 and all_pages(tess, "/jobs", "jobs", "samples.0") == labels
  })
}

test "when registering, pooling and a new rate cross, each sample ends up in one job" {
  with_server(() => {
    (vet, tess) = (open_lab(dilution_limit: 4), admit("tess", "technician"))
    ann = admit("ann", "rancher")
    _ = register(ann, "a b c")
    replies = simulate(only: [], () => {
      tasks.all(
        () => register(ann, "d e").status(),
        () => tess.post("/pools", "").status(),
        () => vet.put("/settings", scenes.settings_body(4, rate: 0.2)).status(),
      )
    })

    expect replies == (201, 200, 200)
    _ = tess.post("/pools", "")
    pooled = json.decode<Jobs>(tess.get("/jobs").body).jobs.flat_map(job => job.samples)
    expect pooled.size == 5
    expect pooled.sorted() == all_pages(ann, "/animals", "animals", "label").sorted()
  })
}
