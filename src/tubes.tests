import server/scenarios { Reply, TestClient, anonymous }
import ./scenes {
  admit, first_job, log_in, register, run_jobs, send_result, sign_up, take_job, with_server,
}

with scenarios

data Lab { vet: TestClient, ann: TestClient, tess: TestClient }

fn settings_with(pooled_draw_ul: Int = 20) -> json.Writer {
  assay = json.object()
    .put("dilution_limit", 4)
    .put("pooled_draw_ul", pooled_draw_ul)
    .put("individual_draw_ul", 100)
  json.object().put("expected_rate", 0.01).object("assay", assay)
}

// A pool has four samples, and Ann has registered these.
fn lab_with(tags: Str, volume_ul: Int = 500) -> Lab {
  (vet, ann, tess) = (log_in("vet"), admit("ann", "rancher"), admit("tess", "technician"))
  expect vet.put("/settings", settings_with().finish()).int_at("pool_size") == 4
  expect register(ann, tags, volume_ul).status() == 201
  Lab { vet, ann, tess }
}

fn label_of(rancher: TestClient, tag: Str) -> Text {
  rancher.get("/animals/{tag}").text_at("label")
}

fn Lab.label(self, tag: Str) -> Text { label_of(@ann, tag) }
fn Lab.tube(self, tag: Str) -> Reply { @tess.get("/tubes/{@label(tag)}") }

fn has_field(reply: Reply, name: Str) -> Bool { reply.body.contains("\"{name}\"") }

fn handwritten(label: Str) -> Text { label.lower_ascii().replace("0", "o").replace("1", "l") }

test "staff see a tube's status and its unfinished job, and nothing about whose it is" {
  with_server(() => {
    lab = lab_with("A1 A2 A3 A4 A5")
    label = lab.label("A5")
    expect each(lab.tess, lab.vet).get("/tubes/{label}").body
      == json.object().put("label", label).put("status", "waiting").put("volume_ul", 500).finish()

    pool = first_job(lab.tess)
    expect lab.tube("A1").text_at("job") == pool and take_job(lab.tess, pool).status() == 200
    expect lab.tube("A4").text_at("job") == pool
    expect send_result(lab.tess, pool, "positive").status() == 200
    run_jobs(lab.tess, "negative")

    // A1 has no test left, but has to wait for the other half of its pool.
    expect lab.tube("A1").text_at("status") == "testing" and not has_field(lab.tube("A1"), "job")
    expect lab.tube("A4").text_at("job") == first_job(lab.tess)
    run_jobs(lab.tess, "negative")

    first = lab.label("A1")
    expect register(lab.ann, "A1").status() == 201
    expect lab.tess.get("/tubes/{first}").text_at("status") == "flagged"
  })
}

test "a label is read as it may have been written, and only for staff" {
  with_server(() => {
    lab = lab_with(List.filled_by(20, i => "A{i}").join(" "))
    for i in 0..20 {
      label = lab.label("A{i}")
      for written in [handwritten(label), label.replace("0", "O").replace("1", "I")] {
        expect lab.tess.get("/tubes/{written}").text_at("label") == label
      }
    }

    for unknown in ["ZZZZZZZZZZ", "%C3%B1", "Z".repeat(4_000)] {
      expect lab.tess.get("/tubes/{unknown}").status() == 404
    }

    path = "/tubes/{lab.label("A1")}"
    expect lab.ann.get(path).status() == 403 and sign_up("vi").get(path).status() == 403
    expect anonymous().get(path).status() == 401
  })
}
