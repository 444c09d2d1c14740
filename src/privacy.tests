// Each test plays a scene twice, with one thing changed, and fails if anyone who mustn't know about
// it gets a different reply from any route.
import server/scenarios { anonymous }
import server/two_worlds
import ./scenes {
  Arrived, admit, all_pages, cancel_tube, reject_tube, send_arrivals, first_job, open_lab, register,
  run_jobs, send_result, sign_up, take_job, with_server,
}

with scenarios

// By filling the pool, a rancher can count the samples that were waiting, and NOTES.md allows that.
// The test of whose a tube is checks that POST /samples tells them no more.
test "other ranchers can't tell that Ann has registered an animal" {
  two_worlds.run(
    with_server,
    worlds => {
      _ = open_lab(dilution_limit: 8)
      (ann, bo) = (admit("ann", "rancher"), admit("bo", "rancher"))
      _ = register(bo, "bess")
      _ = worlds.secretly(
        owner: ann,
        outsiders: [bo, sign_up("vi"), anonymous()],
        () => register(ann, "bess daisy clover"),
      )

      _ = register(bo, "clover")
      worlds.also_get(["/animals/daisy"])
    },
    except: ["POST /samples"],
  )
}

test "Bo can't tell the result of Ann's animal, though it was pooled with his carrier" {
  other = each("negative", "unclear")
  two_worlds.run(with_server, worlds => {
    _ = open_lab(dilution_limit: 2)
    (ann, bo, tess) = (admit("ann", "rancher"), admit("bo", "rancher"), admit("tess", "technician"))
    _ = register(bo, "bess")
    _ = register(ann, "daisy")
    run_jobs(tess, "positive positive")
    id = first_job(tess)
    _ = take_job(tess, id)
    _ = worlds.secretly_either(
      owner: ann,
      outsiders: [bo, sign_up("vi"), anonymous()],
      () => send_result(tess, id, "positive"),
      () => send_result(tess, id, other),
    )

    worlds.also_get(["/animals/daisy"])
  })
}

test "nobody else can tell whose a tube is or its tag, except the vet once it's flagged" {
  set_time_limit(5m)
  (outcomes, is_other_rancher) =
    (each("positive negative positive", "positive negative negative"), each(false, true))
  two_worlds.run(with_server, worlds => {
    (vet, tess) = (open_lab(dilution_limit: 2), admit("tess", "technician"))
    (ann, bo, cy) = (admit("ann", "rancher"), admit("bo", "rancher"), admit("cy", "rancher"))
    _ = register(cy, "daisy")
    is_flagged = outcomes.ends_with("negative")
    _ = worlds.secretly_either(
      owner: ann,
      outsiders: if is_flagged { [cy, tess] } else { [cy, tess, vet] },
      () => register(ann, "daisy clover"),
      () => if is_other_rancher { register(bo, "daisy clover") } else { register(ann, "bess dot") },
    )

    id = first_job(tess)
    _ = take_job(tess, id)
    expect tess.post("/jobs/{id}/release", "").status() == 200
    _ = take_job(tess, id)
    expect vet.post("/jobs/{id}/write-off", "").status() == 200
    run_jobs(tess, outcomes)
  })
}

test "other ranchers can't tell that Ann's sample is expected" {
  two_worlds.run(with_server, worlds => {
    _ = open_lab(dilution_limit: 2, check_in: true)
    (ann, bo) = (admit("ann", "rancher"), admit("bo", "rancher"))
    own = register(bo, "bess dot").text_at("animals.0.label")
    _ = worlds.secretly(
      owner: ann,
      outsiders: [bo, sign_up("vi"), anonymous()],
      () => register(ann, "bess daisy"),
    )

    expect cancel_tube(bo, own).status() == 200
    worlds.also_get(["/animals/daisy"])
  })
}

test "Bo can't tell what became of Ann's tube, even with its label" {
  is_cancelled = each(false, true)
  two_worlds.run(with_server, worlds => {
    _ = open_lab(dilution_limit: 8, check_in: true)
    (ann, bo, tess) = (admit("ann", "rancher"), admit("bo", "rancher"), admit("tess", "technician"))
    (label, own) = (
      register(ann, "daisy").text_at("animals.0.label"),
      register(bo, "bess dot").text_at("animals.0.label"),
    )
    _ = worlds.secretly(
      owner: ann,
      outsiders: [bo, sign_up("vi"), anonymous()],
      () => if is_cancelled {
        cancel_tube(ann, label)
      } else {
        send_arrivals(tess, [Arrived { label, measured_ul: 50 }])
      },
    )

    expect cancel_tube(bo, label).status() == 404 and cancel_tube(bo, own).status() == 200
    worlds.also_get(["/tubes/{label}"])
  })
}

test "Bo can't tell that Ann's tube was rejected from the pool that they share" {
  two_worlds.run(with_server, worlds => {
    _ = open_lab(dilution_limit: 2)
    (ann, bo, tess) = (admit("ann", "rancher"), admit("bo", "rancher"), admit("tess", "technician"))
    label = register(ann, "daisy").text_at("animals.0.label")
    expect register(bo, "bess").text_at("animals.0.status") == "testing"
    _ = worlds.secretly(
      owner: ann,
      outsiders: [bo, sign_up("vi"), anonymous()],
      () => reject_tube(tess, label),
    )

    expect cancel_tube(bo, label).status() == 404
    run_jobs(tess, "negative")
    worlds.also_get(["/tubes/{label}"])
  })
}

test "staff can't tell whose an expected, checked-in or rejected tube is, or its tag" {
  set_time_limit(5m)
  is_other_rancher = each(false, true)
  two_worlds.run(with_server, worlds => {
    (vet, tess) = (open_lab(dilution_limit: 2, check_in: true), admit("tess", "technician"))
    (ann, bo) = (admit("ann", "rancher"), admit("bo", "rancher"))
    _ = worlds.secretly_either(
      owner: ann,
      outsiders: [tess, vet],
      () => register(ann, "a b c d e f"),
      () => if is_other_rancher {
        register(bo, "a b c d e f")
      } else {
        register(ann, "u v w x y z")
      },
    )

    for staff in [tess, vet] {
      labels = all_pages(staff, "/tubes", "tubes", "label")
      expect send_arrivals(staff, [Arrived { label: labels[0], measured_ul: 60 }]).status() == 200
      expect reject_tube(staff, labels[1]).status() == 200
    }
  })
}
