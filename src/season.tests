// Plays generated seasons against the whole server, and judges it by a lab notebook that's kept
// from its replies alone. The notebook is written from SPEC.md and NOTES.md, and uses none of the
// server's code.
import json { Json }
import server/scenarios { TestClient, kill, start }
import ./scenes { admit, open_lab, register, send_result, settings_body, take_job, with_server }

with scenarios

// These match `settings_body`.
const pooled_ul = 10
const individual_ul = 50
const first_limit = 5

type Outcome = positive | negative | unclear

data Entry { samples: List<Text>, outcome: Outcome }

data Notebook {
  limit: Int = first_limit,
  lowest_limit: Map<Text, Int> = Map(),  // for each sample, since it was pooled
  left_ul: Map<Text, Int> = Map(),
  entries: List<Entry> = [],
}

data ListedJob is Json { id: Text, samples: List<Text>, draw_ul: Int, status: Text }
data ListedJobs is Json { jobs: List<ListedJob> }
data ListedSample is Json { label: Text, status: Text }
data ListedAnimal is Json { label: Text, status: Text, earlier_samples: List<ListedSample> }
data ListedAnimals is Json { animals: List<ListedAnimal> }

fn Notebook.is_too_large(self, job: ListedJob) -> Bool {
  job.samples.any(label => @lowest_limit.get(label) is some(limit) and job.samples.size > limit)
}

// Notes the limit that's in force for these jobs, and checks that each open one is within it.
fn Notebook.note_jobs(edit self, jobs: [ListedJob]) {
  for job in jobs {
    for label in job.samples {
      edit lowest = @lowest_limit.get_or_insert(label, @limit)
      lowest = min(lowest, @limit)
    }

    if job.status == "open" { expect not @is_too_large(job) }
  }
}

fn Notebook.record(edit self, job: ListedJob, outcome: Outcome) {
  is_pool = job.samples.size > 1
  expect job.draw_ul == if is_pool { pooled_ul } else { individual_ul }
  for label in job.samples {
    edit left = @left_ul.get(label) else panic("nobody registered this sample")
    left -= job.draw_ul
    expect left >= if is_pool { individual_ul } else { 0 }
  }

  @entries.push(Entry { samples: job.samples, outcome })
}

// A sample's status, where `pending` has the labels in the jobs that are left.
fn Notebook.status(self, label: Str, pending: Set<Text>) -> Text {
  own = @entries.filter(entry => entry.samples.has(label))
  if pending.has(label) { return "testing" }
  if own.is_empty() { return "waiting" }
  if own.any(entry => entry.samples.size == 1 and entry.outcome == :positive) { return "carrier" }

  for pool in own.filter(entry => entry.outcome == :positive) {
    parts = @entries.filter(entry => {
      entry.samples.size < pool.samples.size and entry.samples.all(each => pool.samples.has(each))
    })

    if parts.any(part => part.outcome == :positive) { continue }
    return if pool.samples.any(each => pending.has(each)) { "testing" } else { "flagged" }
  }

  if own.any(entry => entry.outcome == :negative) { return "cleared" }

  // Nobody is given up on without a test of their own.
  expect own.any(entry => entry.samples.size == 1)
  "inconclusive"
}

fn unfinished_jobs(technician: TestClient) -> List<ListedJob> {
  ["claimed", "open"].flat_map(status => {
    json.decode<ListedJobs>(technician.get("/jobs?status={status}").body).jobs
  })
}

fn Notebook.check_against(edit self, ranchers: [TestClient], technician: TestClient) {
  jobs = unfinished_jobs(technician)
  @note_jobs(jobs)
  pending = Set.of(jobs.flat_map(job => job.samples))
  expect pending.size == jobs.sum(job => job.samples.size)

  var seen = 0
  for rancher in ranchers {
    for animal in json.decode<ListedAnimals>(rancher.get("/animals").body).animals {
      latest = ListedSample { label: animal.label, status: animal.status }
      for sample in animal.earlier_samples + [latest] {
        expect sample.status == @status(sample.label, pending)
        seen += 1
      }
    }
  }

  expect seen == @left_ul.size
}

type Small = Int where 0 <= it <= 7

type Step =
  | send(Small, Small)
  | hold(Small)
  | run(Small, Outcome)
  | write_off(Small)
  | release(Small)
  | set_limit(Small)
  | pool
  | crash

type Steps = List<Step> where it.size <= 24

test "whatever happens in a season, the server agrees with the notebook" (
  is_first_held: Bool,
  first_change: Small,
  steps: Steps,
  last: Outcome,
) {
  set_time_limit(5m)
  with_server(() => {
    (vet, tess) = (open_lab(first_limit), admit("tess", "technician"))
    ranchers = [admit("ann", "rancher"), admit("bo", "rancher")]
    var notebook = Notebook {}

    var opening = List.filled_by<Step>(6, i => :send(Small(i), Small(7 - i)))
    if is_first_held { opening.push(:hold(0)) }
    for step in opening + [:set_limit(first_change)] + steps + [:pool] {
      jobs = unfinished_jobs(tess)
      match step {
        :send(animal, size) => {
          volume_ul = 50 + 10 * size
          reply = register(ranchers[animal % 2], "{animal}", volume_ul)
          expect reply.status() is 201 | 409
          if reply.status() == 201 {
            notebook.left_ul[reply.text_at("animals.0.label")] = volume_ul
          }
        }
        :hold(n) => if not jobs.is_empty() { hold(tess, jobs[n % jobs.size]) }
        :run(n, outcome) => if not jobs.is_empty() {
          run(edit notebook, tess, jobs[n % jobs.size], outcome)
        }
        :write_off(n) => if not jobs.is_empty() {
          job = jobs[n % jobs.size]
          hold(tess, job)
          expect vet.post("/jobs/{job.id}/write-off", "").status() == 200
          notebook.record(job, :unclear)
        }
        :release(n) => if not jobs.is_empty() {
          job = jobs[n % jobs.size]
          hold(tess, job)
          expect tess.post("/jobs/{job.id}/release", "").text_at("status")
            == if notebook.is_too_large(job) { "withdrawn" } else { "open" }
        }
        :set_limit(n) => {
          notebook.limit = n + 1
          expect vet.put("/settings", settings_body(notebook.limit)).status() == 200

          // A job stays as it is, unless it's open and too large.
          left = unfinished_jobs(tess)
          for job in jobs {
            expect left.has(job) == (job.status == "claimed" or job.samples.size <= notebook.limit)
          }
        }
        :pool => expect tess.post("/pools", "").status() == 200
        :crash => {
          kill()
          start([])
        }
      }

      notebook.check_against(ranchers, tess)
    }

    while unfinished_jobs(tess).first() is some(job) {
      notebook.note_jobs([job])
      run(edit notebook, tess, job, last)
    }

    notebook.check_against(ranchers, tess)
    summary = vet.get("/summary")
    answers =
      notebook.left_ul.count((label, _) => notebook.status(label, Set()) is "cleared" | "carrier")
    expect summary.int_at("samples.waiting") == 0 and summary.int_at("samples.testing") == 0
    expect summary.int_at("tests_saved") == answers - notebook.entries.size
  })
}

fn hold(technician: TestClient, job: ListedJob) {
  if job.status == "open" { expect take_job(technician, job.id).status() == 200 }
}

fn run(edit notebook: Notebook, technician: TestClient, job: ListedJob, found: Outcome) {
  hold(technician, job)

  // A pool that's too dilute can miss a carrier.
  outcome = if found == :negative and notebook.is_too_large(job) { Outcome.unclear } else { found }
  expect send_result(technician, job.id, found.name).text_at("outcome") == outcome.name
  notebook.record(job, outcome)
}
