// Scenes in which the veterinarian corrects the dilution limit while jobs are out.
import json { Json }
import server/scenarios { Reply, TestClient }
import ./scenes { admit, first_job, log_in, register, run_jobs, send_result, take_job, with_server }

with scenarios

data Lab { vet: TestClient, ann: TestClient, tess: TestClient, pool: Text }

fn set_limit(vet: TestClient, dilution_limit: Int, pooled_draw_ul: Int = 20) -> Reply {
  assay = json.object()
    .put("dilution_limit", dilution_limit)
    .put("pooled_draw_ul", pooled_draw_ul)
    .put("individual_draw_ul", 100)
  vet.put("/settings", json.object().put("expected_rate", 0.01).object("assay", assay).finish())
}

// The limit is 8, and Ann's eight samples are in one open job.
fn pool_of_eight(volume_ul: Int = 500) -> Lab {
  (vet, ann, tess) = (log_in("vet"), admit("ann", "rancher"), admit("tess", "technician"))
  expect set_limit(vet, 8).status() == 200
  expect register(ann, "a b c d e f g h", volume_ul).status() == 201
  Lab { vet, ann, tess, pool: first_job(tess) }
}

data ListedJob is Json { samples: List<Text>, draw_ul: Int, is_repeat: Bool }
data ListedJobs is Json { jobs: List<ListedJob> }

fn Lab.open_jobs(self) -> List<ListedJob> { json.decode<ListedJobs>(@tess.get("/jobs").body).jobs }

// Lists the open jobs, each as its number of samples and its draw.
fn Lab.on_offer(self) -> Text {
  @open_jobs().map(job => "{job.samples.size}x{job.draw_ul}").join(" ")
}

fn Lab.count(self, status: Str) -> Int {
  @ann.get("/animals?status={status}").int_at("animals.size")
}

test "a pool that's known to be too dilute clears nobody" {
  with_server(() => {
    lab = pool_of_eight()
    _ = take_job(lab.tess, lab.pool)
    corrected = set_limit(lab.vet, 3)
    _ = send_result(lab.tess, lab.pool, "negative")
    expect lab.count("cleared") == 0
    expect corrected.status() == 200 and lab.on_offer() == "2x20 2x20 2x20 2x20"
  })
}
