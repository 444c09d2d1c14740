import tasks
import server/scenarios
import ./scenes {
  admit, first_job, open_lab, register, run_jobs, send_result, statuses, take_job, with_server,
}

with scenarios

test "a positive pool is split until its carrier is found" {
  with_server(() => {
    _ = open_lab(dilution_limit: 4)
    (ann, bo, tess) = (admit("ann", "rancher"), admit("bo", "rancher"), admit("tess", "technician"))
    label = register(ann, "a b").text_at("animals.0.label")
    _ = register(bo, "c d")

    pool = tess.get("/jobs/{first_job(tess)}")
    expect pool.text_at("samples.0") == label and pool.int_at("samples.size") == 4
    expect pool.int_at("draw_ul") == 10

    run_jobs(tess, "positive negative")
    expect statuses(ann) == "a:testing b:testing"
    run_jobs(tess, "positive negative")
    expect statuses(ann) == "a:cleared b:cleared" and statuses(bo) == "c:testing d:testing"
    expect tess.get("/jobs").int_at("jobs.0.draw_ul") == 50
    run_jobs(tess, "positive")
    expect statuses(bo) == "c:cleared d:carrier"
    expect tess.get("/jobs").int_at("jobs.size") == 0
    expect register(bo, each("c", "d")).text_at("error") == "already_sampled"
  })
}

test "a flagged animal needs a new sample, which is tested alone" {
  with_server(() => {
    _ = open_lab(dilution_limit: 2)
    (ann, tess) = (admit("ann", "rancher"), admit("tess", "technician"))
    _ = register(ann, "a b")
    run_jobs(tess, "positive negative negative")
    expect statuses(ann) == "a:flagged b:flagged"
    expect ann.get("/animals/a").json_at("needs_new_sample") == "true"

    expect register(ann, "a b").status() == 201
    run_jobs(tess, "positive unclear unclear")
    expect statuses(ann) == "a:carrier b:inconclusive"
    expect register(ann, "b").text_at("animals.0.earlier_samples.0.status") == "flagged"
  })
}

test "only the technician who has a job can report it, and only once" {
  with_server(() => {
    (vet, ann) = (open_lab(dilution_limit: 2), admit("ann", "rancher"))
    (tess, tom) = (admit("tess", "technician"), admit("tom", "technician"))
    _ = register(ann, "a b")
    id = first_job(tess)
    expect send_result(tess, id, "negative").text_at("error") == "not_claimed"
    for other in [vet, ann] { expect take_job(other, id).status() == 403 }

    expect take_job(tess, id).text_at("status") == "claimed"
    expect tess.get("/jobs").int_at("jobs.size") == 0
    expect tess.get("/jobs?status=mine").text_at("jobs.0.id") == id
    expect tom.get("/jobs?status=mine").int_at("jobs.size") == 0
    expect vet.get("/jobs?status=claimed").text_at("jobs.0.id") == id

    for other in [vet, ann, tom] { expect send_result(other, id, "negative").status() == 403 }
    expect send_result(tess, id, "maybe").status() == 400
    expect send_result(tess, id, "negative").text_at("outcome") == "negative"
    expect send_result(tess, id, "positive").text_at("error") == "already_reported"
    for wrong in ["x", "{id}9", "{id}-", "-0"] { expect take_job(tess, wrong).status() == 404 }
  })
}

test "when three technicians claim a job at once, one gets it" {
  with_server(() => {
    _ = open_lab(dilution_limit: 2)
    _ = register(admit("ann", "rancher"), "a b")
    technicians = ["tess", "tom", "tia"].map(name => admit(name, "technician"))
    id = first_job(technicians[0])
    replies =
      simulate(only: [], () => tasks.map_index(3, i => take_job(technicians[i], id).status()))
    expect replies.sorted() == [200, 409, 409]
  })
}
