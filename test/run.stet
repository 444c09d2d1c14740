// Screens a herd through the built server, with real sockets and files. It sends the largest
// registration that's allowed into the largest pools, and kills the server partway through.
// Then it lowers the limit under as many samples again, checks in the most tubes it may, and
// rejects all but one of a full pool.
import exec
import json { Json }
import settings
import unix
import web

data Login is Json { name: Text, password: Text }
data Session is Json { id: Text, token: Text }
data Sample is Json { tag: Text, volume_ul: Int }
data Samples is Json { samples: List<Sample> }
data Animal is Json { tag: Text, label: Text }
data Animals is Json { animals: List<Animal> }
data Job is Json { id: Text, samples: List<Text> }
data Jobs is Json { jobs: List<Job> }
data Counts is Json { cleared: Int, carrier: Int }
data Summary is Json { samples: Counts, tests_run: Int, tests_saved: Int }
data Arrival is Json { label: Text, measured_ul: Int }
data Arrivals is Json { tubes: List<Arrival> }
data Tube is Json { label: Text, status: Text }
data Tubes is Json { tubes: List<Tube> }
data Placed is Json { job: Text }
data Ignored is Json {}

const password = "a long password"
const herd_size = 1_000

// Starts the server, and waits until it says that it's ready.
fn start() -> exec.Child {
  program = settings.program("PROGRAM") else panic("PROGRAM isn't set")
  options = exec.Start {
    output: :pipe,
    env: [
      exec.Variable { name: "VET_NAME", value: "vet" },
      exec.Variable { name: "VET_PASSWORD", value: password },
    ],
    overrides: exec.any_environment(),
  }

  :started(server) = exec.start(program, options) else panic("the server didn't start")
  if Exec.stream(server, :output)?.next() is none { panic("the server didn't start") }
  server
}

data Person { id: Text, api: web.Client }

fn enter(path: Url, name: Str) -> Person {
  url = settings.url("URL") else panic("URL isn't set")
  var api = web.Client { site: web.site(url) }
  session = api.post_json<Session>(path, json.encode(Login { name, password }))
  api.auth = web.bearer_from_secret(copy session.token, url)
  Person { id: session.id, api }
}

fn put(api: web.Client, path: Url, body: Str) {
  _ = api.request(path, web.Request { method: "PUT", body: :json(body) })
}

// Does the jobs that are open now, without a mistake, and returns how many there were.
fn work(lab: web.Client, carriers: [Animal]) -> Int {
  jobs = lab.get_json<Jobs>("/jobs").jobs
  for job in jobs {
    is_positive = carriers.any(animal => job.samples.has(animal.label))
    outcome = if is_positive { "positive" } else { "negative" }
    _ = lab.post_json<Ignored>("/jobs/{job.id}/claim", "\{}")
    _ = lab.post_json<Ignored>(
      "/jobs/{job.id}/result",
      json.object().put("outcome", outcome).finish(),
    )
  }

  jobs.size
}

fn check_in_herd(rancher: web.Client, lab: web.Client, samples: List<Sample>) -> List<Tube> {
  herd = rancher.post_json<Animals>("/samples", json.encode(Samples { samples })).animals
  tubes = herd.map(animal => Arrival { label: animal.label.lower_ascii(), measured_ul: 1_000_000 })
  arrived = lab.post_json<Tubes>("/arrivals", json.pretty(json.encode(Arrivals { tubes }))).tubes
  for i, animal in herd {
    status = if i < 7 * 128 { "testing" } else { "waiting" }
    expected = Tube { label: animal.label, status }
    if arrived[i] != expected { panic("the tubes didn't fill seven pools in order") }
  }

  arrived
}

// Each rejection splits what's left of the pool, or shortens a part of it.
fn break_all_but_first(lab: web.Client, pool: [Tube]) {
  for start in [1, 2] {
    for i in start..pool.size by 2 {
      tube = lab.post_json<Tube>("/tubes/{pool[i].label}/reject", `{"reason":"damaged"}`)
      if tube.status != "rejected" { panic("a pooled tube wasn't rejected") }
    }
  }

  id = lab.get_json<Placed>("/tubes/{pool[0].label}").job
  if lab.get_json<Job>("/jobs/{id}").samples != [pool[0].label] {
    panic("the last tube of the pool isn't in a job of its own")
  }
}

fn main() {
  var server = start()
  (vet, ann, tess) = (enter("/login", "vet"), enter("/join", "ann"), enter("/join", "tess"))
  put(vet.api, "/people/{ann.id}/role", `{"role":"rancher"}`)
  put(vet.api, "/people/{tess.id}/role", `{"role":"technician"}`)
  assay = `{"dilution_limit":128,"pooled_draw_ul":10,"individual_draw_ul":50}`
  put(vet.api, "/settings", `{"expected_rate":0.003,"assay":` + assay + "}")

  samples = List.filled_by(herd_size, i => Sample {
    tag: "🐄".repeat(60) + i.zero_pad(4),
    volume_ul: 1_000_000,
  })

  herd = ann.api.post_json<Animals>("/samples", json.encode(Samples { samples })).animals
  carriers = [herd[0], herd[1], herd[herd_size - 1]]
  _ = tess.api.post_json<Ignored>("/pools", "\{}")
  var tests = work(tess.api, carriers)

  _ = exec.stop(server, :kill, 0s)
  server = start()
  loop {
    done = work(tess.api, carriers)
    if done == 0 { break }
    tests += done
  }

  if ann.api.get_json<Animals>("/animals?status=carrier").animals != carriers {
    panic("the wrong animals are named")
  }

  // There are eight pools, and two of them are halved seven times.
  expected = Summary {
    samples: Counts { cleared: herd_size - 3, carrier: 3 },
    tests_run: tests,
    tests_saved: herd_size - tests,
  }

  if vet.api.get_json<Summary>("/summary") != expected or tests != 36 {
    panic("the summary is wrong")
  }

  more = samples.map(sample => Sample { ..sample, tag: sample.tag.replace("🐄", "🐂") })
  _ = ann.api.post_json<Animals>("/samples", json.encode(Samples { samples: more }))
  put(vet.api, "/settings", `{"expected_rate":0.003,"assay":` + assay.replace("128", "1") + "}")
  offered = tess.api.get_json<Jobs>("/jobs").jobs
  if offered.count(job => job.samples.size == 1) < 7 * 128
      or offered.any(job => job.samples.size > 1) {
    panic("the seven full pools weren't split into single samples")
  }

  put(vet.api, "/settings", `{"check_in":true,"expected_rate":0.003,"assay":` + assay + "}")
  late = samples.map(sample => Sample { ..sample, tag: sample.tag.replace("🐄", "🐃") })
  arrived = check_in_herd(ann.api, tess.api, late)
  break_all_but_first(tess.api, arrived[..128])

  // On Windows, :term is a kill.
  stopped = exec.stop(server, :term, 10s)
  if stopped is not :exited(0) and Process.system() is not :windows {
    panic("the server didn't stop cleanly")
  }
}
