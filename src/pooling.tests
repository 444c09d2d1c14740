import tasks
import server/scenarios
import ./scenes { admit, open_lab, register, run_jobs, statuses, with_server }

with scenarios

test "samples wait until there are enough for a pool, whoever they come from" {
  with_server(() => {
    _ = open_lab(dilution_limit: 3)
    (ann, bo) = (admit("ann", "rancher"), admit("bo", "rancher"))
    expect register(ann, "a b").text_at("animals.1.status") == "waiting"
    expect register(bo, "a c").status() == 201
    expect statuses(ann) == "a:testing b:testing"
    expect statuses(bo) == "a:testing c:waiting"
    expect bo.get("/animals?status=waiting").text_at("animals.0.tag") == "c"
    expect bo.get("/animals/b").status() == 404
  })
}

test "a sample too small to pool is tested alone, and one too small to test is refused" {
  with_server(() => {
    _ = open_lab(dilution_limit: 8)
    ann = admit("ann", "rancher")
    expect register(ann, "a", volume_ul: 49).text_at("error") == "too_little"
    for volume_ul in [50, 59, 60] { _ = register(ann, "{volume_ul}", volume_ul) }
    expect statuses(ann) == "50:testing 59:testing 60:waiting"
  })
}

test "the lab can pool the samples that don't fill a pool" {
  with_server(() => {
    (vet, ann, tess) =
      (open_lab(dilution_limit: 8), admit("ann", "rancher"), admit("tess", "technician"))
    _ = register(ann, "a b c")
    expect tess.get("/jobs").int_at("waiting_samples") == 3
    expect ann.post("/pools", "").status() == 403
    expect tess.post("/pools", "").int_at("samples") == 3
    expect vet.post("/pools", "").int_at("samples") == 0
    run_jobs(tess, "negative")
    expect statuses(ann) == "a:cleared b:cleared c:cleared"
    expect vet.put("/settings", scenes.settings_body(2)).status() == 200
  })
}

test "ranchers who register at once fill each pool exactly" {
  with_server(() => {
    _ = open_lab(dilution_limit: 4)
    tess = admit("tess", "technician")
    ranchers = ["ann", "bo", "cy"].map(name => admit(name, "rancher"))
    _ = simulate(only: [], () => tasks.map_index(3, i => register(ranchers[i], "a b c")))
    jobs = tess.get("/jobs")
    expect jobs.int_at("jobs.size") == 2 and jobs.int_at("waiting_samples") == 1
    expect jobs.int_at("jobs.0.samples.size") == 4 and jobs.int_at("jobs.1.samples.size") == 4
  })
}
