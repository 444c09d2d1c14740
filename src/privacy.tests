// Each test plays a scene twice, with one thing changed, and fails if anyone who mustn't know about
// it gets a different reply from any route.
import server/scenarios { anonymous }
import server/two_worlds
import ./scenes {
  admit, first_job, open_lab, register, run_jobs, send_result, sign_up, take_job, with_server,
}

with scenarios

// By filling the pool, a rancher can count the samples that were waiting, and NOTES.md allows that.
// The last test checks that POST /samples tells them no more.
test "other ranchers can't tell that Ann has registered an animal" {
  two_worlds.run(
    with_server,
    worlds => {
      _ = open_lab(dilution_limit: 8)
      (ann, bo) = (admit("ann", "rancher"), admit("bo", "rancher"))
      _ = register(bo, "bess")
      _ = worlds.secretly(
        owner: ann,
        outsiders: [bo, sign_up("vi"), anonymous()],
        () => register(ann, "bess daisy clover"),
      )

      _ = register(bo, "clover")
      worlds.also_get(["/animals/daisy"])
    },
    except: ["POST /samples"],
  )
}

test "Bo can't tell the result of Ann's animal, though it was pooled with his carrier" {
  other = each("negative", "unclear")
  two_worlds.run(with_server, worlds => {
    _ = open_lab(dilution_limit: 2)
    (ann, bo, tess) = (admit("ann", "rancher"), admit("bo", "rancher"), admit("tess", "technician"))
    _ = register(bo, "bess")
    _ = register(ann, "daisy")
    run_jobs(tess, "positive positive")
    id = first_job(tess)
    _ = take_job(tess, id)
    _ = worlds.secretly_either(
      owner: ann,
      outsiders: [bo, sign_up("vi"), anonymous()],
      () => send_result(tess, id, "positive"),
      () => send_result(tess, id, other),
    )

    worlds.also_get(["/animals/daisy"])
  })
}

test "nobody else can tell whose a tube is or its tag, except the vet once it's flagged" {
  set_time_limit(5m)
  (outcomes, is_other_rancher) =
    (each("positive negative positive", "positive negative negative"), each(false, true))
  two_worlds.run(with_server, worlds => {
    (vet, tess) = (open_lab(dilution_limit: 2), admit("tess", "technician"))
    (ann, bo, cy) = (admit("ann", "rancher"), admit("bo", "rancher"), admit("cy", "rancher"))
    _ = register(cy, "daisy")
    is_flagged = outcomes.ends_with("negative")
    _ = worlds.secretly_either(
      owner: ann,
      outsiders: if is_flagged { [cy, tess] } else { [cy, tess, vet] },
      () => register(ann, "daisy clover"),
      () => if is_other_rancher { register(bo, "daisy clover") } else { register(ann, "bess dot") },
    )

    id = first_job(tess)
    _ = take_job(tess, id)
    expect tess.post("/jobs/{id}/release", "").status() == 200
    _ = take_job(tess, id)
    expect vet.post("/jobs/{id}/write-off", "").status() == 200
    run_jobs(tess, outcomes)
  })
}
