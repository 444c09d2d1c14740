import server/scenarios
import ./journals { with_saved_lab }
import ./scenes {
  Lab, admit, all_pages, lab_with_broken_tube, open_lab, pool_of_four, register, reject_tube,
  run_and_saved, run_jobs, with_server,
}

with scenarios

test "the veterinarian sees a flagged pool, its parts, and whose animals are in it" {
  with_server(() => {
    (vet, tess) = (open_lab(dilution_limit: 4), admit("tess", "technician"))
    (ann, bo) = (admit("ann", "rancher"), admit("bo", "rancher"))
    _ = register(ann, "a b c")
    _ = register(bo, "d")
    run_jobs(tess, "positive negative positive negative")
    expect vet.get("/inconsistencies").int_at("inconsistencies.size") == 0

    (last, kind) =
      each(("negative", "all_parts_negative"), ("unclear unclear", "some_parts_unclear"))
    run_jobs(tess, last)
    _ = register(bo, "d")
    listed = vet.get("/inconsistencies")
    expect listed.int_at("inconsistencies.size") == 1
    expect listed.text_at("inconsistencies.0.kind") == kind
    expect listed.int_at("inconsistencies.0.pool.samples.size") == 2
    expect listed.int_at("inconsistencies.0.parts.size") == 1 + last.words().count()

    animals = [0, 1].map(i => {
      ["rancher", "tag", "status"]
        .map(field => listed.text_at("inconsistencies.0.animals.{i}.{field}"))
        .join(" ")
    })

    expect animals == ["ann c flagged", "bo d testing"]

    for other in [ann, tess] {
      expect other.get("/inconsistencies").status() == 403 and other.get("/summary").status() == 403
    }
  })
}

test "a positive pool is flagged if only a rejected tube could explain it" {
  with_server(() => {
    (vet, tess) = (open_lab(dilution_limit: 2), admit("tess", "technician"))
    ann = admit("ann", "rancher")
    broken = register(ann, "a b").text_at("animals.1.label")
    run_jobs(tess, "positive negative")
    expect reject_tube(tess, broken, "damaged").text_at("status") == "rejected"

    listed = vet.get("/inconsistencies")
    expect listed.text_at("inconsistencies.0.kind") == "some_tubes_rejected"
    expect listed.int_at("inconsistencies.0.parts.size") == 1
    animals = json.decode<List<FlaggedAnimal>>(listed.json_at("inconsistencies.0.animals"))
    expect animals.map(animal => (animal.status, animal.reason))
      == [(:flagged, none), (:rejected, :damaged)]

    summary = vet.get("/summary")
    expect summary.json_at("samples") == json.encode(Counts { flagged: 1, rejected: 1 })
    expect summary.int_at("flagged_pools") == 1

    // Each one's next sample is tested alone.
    expect register(ann, "a").text_at("animals.0.status") == "testing"
    expect register(ann, "b").text_at("animals.0.status") == "testing"
    expect vet.get("/inconsistencies").text_at("inconsistencies.0.animals.1.reason") == "damaged"
  })
}

test "tests saved are the answers of finished batches, less their tests" {
  with_server(() => {
    (vet, tess) = (open_lab(dilution_limit: 8), admit("tess", "technician"))
    ann = admit("ann", "rancher")
    _ = register(ann, "a b c d e f g h")
    run_jobs(tess, "negative")
    expect run_and_saved(vet) == (1, 7)

    _ = register(ann, "i j k l m n o p")
    run_jobs(tess, "positive negative positive negative positive negative")
    expect run_and_saved(vet) == (7, 7)
    run_jobs(tess, "positive")
    expect run_and_saved(vet) == (8, 8)

    // A flagged pool gives no answers, so its tests are a loss.
    _ = register(ann, "q r s t u v w x y")
    run_jobs(tess, "positive negative negative")
    expect run_and_saved(vet) == (11, 5)
    expect vet.get("/summary").int_at("flagged_pools") == 1
    expect vet.get("/summary").json_at("samples")
      == json.encode(Counts { waiting: 1, cleared: 15, carrier: 1, flagged: 8 })
  })
}

test "every flagged pool is on one page, newest first" {
  with_server(() => {
    (vet, tess) = (open_lab(dilution_limit: 2), admit("tess", "technician"))
    ann = admit("ann", "rancher")
    for i in 0..22 {
      _ = register(ann, "a{i} b{i}")
      run_jobs(tess, "positive negative negative")
    }

    expect all_pages(vet, "/inconsistencies", "inconsistencies", "animals.0.tag")
      == List.filled_by(22, i => "a{21 - i}")
  })
}

// ## A flag's kind

fn Lab.kinds_of_flag(self) -> List<Text> {
  all_pages(@vet, "/inconsistencies", "inconsistencies", "kind")
}

fn Lab.check_that_a4_is_blamed(self) {
  expect @kinds_of_flag() == ["some_tubes_rejected"]
  expect @vet.get("/inconsistencies").json_at("inconsistencies.0.pool.samples")
    == json.encode([@label("A3"), @label("A4")])
}

test "a flag blames the rejected tube, if the pool's other samples tested negative" {
  with_server(() => lab_with_broken_tube().check_that_a4_is_blamed())
}

test "a flag blames the rejected tube in a pool that an earlier release saved" {
  with_saved_lab(journals.broken_tube, lab => lab.check_that_a4_is_blamed())
}

test "a flag blames unclear tests only if a sample that isn't rejected stayed unclear" {
  (rejected, outcomes, kind) = each(
    ("A4", "negative unclear unclear", "some_parts_unclear"),
    ("A4", "negative unclear negative", "some_tubes_rejected"),
    ("A1 A2 A3 A4", "", "some_tubes_rejected"),
  )
  with_server(() => {
    lab = pool_of_four()
    run_jobs(lab.tess, "positive")
    for tag in rejected.words() { expect lab.reject(tag).status() == 200 }
    run_jobs(lab.tess, outcomes)
    expect lab.kinds_of_flag() == [kind]
  })
}

test "two flagged halves of one pool are listed in order, each with its own kind" {
  with_server(() => {
    lab = pool_of_four()
    run_jobs(lab.tess, "positive positive positive")
    expect lab.reject("A4").status() == 200
    run_jobs(lab.tess, "negative negative negative")

    listed = json.decode<Inconsistencies>(lab.vet.get("/inconsistencies").body).inconsistencies
    expect listed.map(found => found.animals.map(animal => animal.tag).join(" "))
      == ["A1 A2", "A3 A4"]
    expect lab.kinds_of_flag() == ["all_parts_negative", "some_tubes_rejected"]
    expect lab.totals() == "3 flagged, 1 rejected; 6 run, -6 saved"
    expect lab.vet.get("/summary").int_at("flagged_pools") == 2
  })
}
