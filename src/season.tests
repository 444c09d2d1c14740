// Plays generated seasons against the whole server, and judges it by a lab notebook that's kept
// from its replies alone. The notebook is written from SPEC.md and NOTES.md, and uses none of the
// server's code.
import json { Json }
import server/scenarios { TestClient, kill, start }
import ./scenes {
  Arrived, admit, all_pages, cancel_tube, open_lab, register, reject_tube, send_arrivals,
  send_result, settings_body, take_job, with_server,
}

with scenarios

// These match `settings_body`.
const pooled_ul = 10
const individual_ul = 50
const first_limit = 5

type Outcome = positive | negative | unclear

data Entry { samples: List<Text>, outcome: Outcome }

data Sample { label: Text, animal: Int, volume_ul: Int, must_be_alone: Bool }

data Notebook {
  check_in: Bool = false,
  samples: List<Sample> = [],
  expected: List<Text> = [],
  waiting: List<Text> = [],
  measured_ul: Map<Text, Int> = Map(),
  rejected: Map<Text, Text> = Map(),   // each with its reason
  new_batches: List<List<Text>> = [],  // since the jobs were last checked
  limit: Int = first_limit,
  lowest_limit: Map<Text, Int> = Map(),  // for each sample, since it was pooled
  left_ul: Map<Text, Int> = Map(),
  entries: List<Entry> = [],
}

data ListedJob is Json {
  id: Text,
  samples: List<Text>,
  draw_ul: Int,
  is_repeat: Bool,
  status: Text,
}

data ListedJobs is Json { jobs: List<ListedJob> }
data ListedSample is Json { label: Text, status: Text, measured_ul: Int?, reason: Text? }

data ListedAnimal is Json {
  label: Text,
  status: Text,
  measured_ul: Int?,
  reason: Text?,
  earlier_samples: List<ListedSample>,
}

data ListedAnimals is Json { animals: List<ListedAnimal> }

fn Notebook.is_too_large(self, job: ListedJob) -> Bool {
  job.samples.any(label => @lowest_limit.get(label) is some(limit) and job.samples.size > limit)
}

// Notes the limit that's in force for these jobs, and checks that each open one is within it.
fn Notebook.note_jobs(edit self, jobs: [ListedJob]) {
  for job in jobs {
    for label in job.samples {
      edit lowest = @lowest_limit.get_or_insert(label, @limit)
      lowest = min(lowest, @limit)
    }

    if job.status == "open" { expect not @is_too_large(job) }
  }
}

fn Notebook.record(edit self, job: ListedJob, outcome: Outcome) {
  is_pool = job.samples.size > 1
  expect job.draw_ul == if is_pool { pooled_ul } else { individual_ul }
  for label in job.samples {
    expect not @rejected.has(label)
    edit left = @left_ul.get(label) else panic("nobody registered this sample")
    left -= job.draw_ul
    expect left >= if is_pool { individual_ul } else { 0 }
  }

  @entries.push(Entry { samples: job.samples, outcome })
}

fn Notebook.receive(edit self, sample: Sample) {
  usable_ul = @measured_ul.get(sample.label) else sample.volume_ul
  if usable_ul < individual_ul { return @reject(sample.label, "too_little") }
  @expected.retain(label => label != sample.label)
  @left_ul[sample.label] = usable_ul
  if sample.must_be_alone or usable_ul < pooled_ul + individual_ul {
    @new_batches.push([sample.label])
  } else {
    @waiting.push(sample.label)
  }
}

fn Notebook.reject(edit self, label: Str, reason: Str) {
  @expected.retain(other => other != label)
  @waiting.retain(other => other != label)
  @rejected[label] = reason
}

// At this rate, a full pool is as large as the limit.
fn Notebook.fill_pools(edit self, size: Size) {
  while 0 < size <= @waiting.size {
    @new_batches.push(copy @waiting[..size])
    @waiting.remove_range(0, size)
  }
}

// A sample's status, where `pending` has the labels in the jobs that are left.
fn Notebook.status(self, label: Str, pending: Set<Text>) -> Text {
  own = @entries.filter(entry => entry.samples.has(label))
  if @rejected.has(label) {
    expect not pending.has(label)
    return "rejected"
  }

  if @expected.has(label) or @waiting.has(label) {
    expect own.is_empty() and not pending.has(label)
    return if @expected.has(label) { "expected" } else { "waiting" }
  }

  if pending.has(label) { return "testing" }
  if own.any(entry => entry.samples.size == 1 and entry.outcome == :positive) { return "carrier" }

  for pool in own.filter(entry => entry.outcome == :positive) {
    parts = @entries.filter(entry => {
      entry.samples.size < pool.samples.size and entry.samples.all(each => pool.samples.has(each))
    })

    if parts.any(part => part.outcome == :positive) { continue }
    return if pool.samples.any(each => pending.has(each)) { "testing" } else { "flagged" }
  }

  if own.any(entry => entry.outcome == :negative) { return "cleared" }

  // Nobody is given up on without a test of their own.
  expect own.any(entry => entry.samples.size == 1)
  "inconclusive"
}

fn unfinished_jobs(technician: TestClient) -> List<ListedJob> {
  ["claimed", "open"].flat_map(status => {
    json.decode<ListedJobs>(technician.get("/jobs?status={status}").body).jobs
  })
}

fn Notebook.check_against(edit self, ranchers: [TestClient], technician: TestClient) {
  jobs = unfinished_jobs(technician)
  @note_jobs(jobs)
  pending = Set.of(jobs.flat_map(job => job.samples))
  expect pending.size == jobs.sum(job => job.samples.size)

  @fill_pools(Size(@limit))
  for labels in @new_batches {
    expect jobs.any(job => job.samples.sorted() == labels.sorted())
  }

  @new_batches.clear()
  expect all_pages(technician, "/tubes", "tubes", "label") == @expected

  var seen = 0
  for rancher in ranchers {
    for animal in json.decode<ListedAnimals>(rancher.get("/animals").body).animals {
      latest = ListedSample {
        label: animal.label,
        status: animal.status,
        measured_ul: animal.measured_ul,
        reason: animal.reason,
      }

      for sample in animal.earlier_samples + [latest] {
        expect sample.status == @status(sample.label, pending)
        expect sample.measured_ul == @measured_ul.get(sample.label)
        expect sample.reason == @rejected.get(sample.label)
        seen += 1
      }
    }
  }

  expect seen == @samples.size
}

type Small = Int where 0 <= it <= 7

type Step =
  | send(Small, Small)
  | hold(Small)
  | run(Small, Outcome)
  | write_off(Small)
  | release(Small)
  | set_limit(Small)
  | set_check_in(Bool)
  | arrive(Small, Small?)
  | reject(Small)
  | cancel(Small)
  | pool
  | crash

type Steps = List<Step> where it.size <= 24

test "whatever happens in a season, the server agrees with the notebook" (
  is_first_held: Bool,
  first_change: Small,
  steps: Steps,
  last: Outcome,
) {
  set_time_limit(5m)
  var opening = List.filled_by<Step>(6, i => :send(Small(i), Small(7 - i)))
  if is_first_held { opening.push(:hold(0)) }
  play(opening + [:set_limit(first_change)] + steps, last)
}

test "whatever happens in a season that starts with check-in, the server agrees with the notebook" (
  measures: [Small?; 6],
  steps: Steps,
  last: Outcome,
) {
  set_time_limit(5m)
  var opening: List<Step> = [:set_check_in(true)]
  for i in 0..8 { opening.push(:send(Small(i), Small(7 - i))) }
  for i, measure in measures { opening.push(:arrive(Small(i), measure)) }
  play(opening + steps, last)
}

test "whatever follows a tube's rejection from a tested pool, the server agrees with the notebook" (
  first: Outcome,
  broken: Small,
  check_in: Bool,
  steps: Steps,
  last: Outcome,
) {
  set_time_limit(5m)
  var opening = List.filled_by<Step>(8, i => :send(Small(i), 7))
  opening.extend([:run(0, first), :reject(broken), :set_check_in(check_in), :send(broken, 7)])
  play(opening + steps, last)
}

fn play(steps: List<Step>, last: Outcome) {
  with_server(() => {
    (vet, tess) = (open_lab(first_limit), admit("tess", "technician"))
    ranchers = [admit("ann", "rancher"), admit("bo", "rancher")]
    var notebook = Notebook {}

    for step in steps + [:pool] {
      jobs = unfinished_jobs(tess)
      match step {
        :send(animal, size) =>
          send(edit notebook, ranchers[animal % 2], animal, 50 + 10 * size, jobs)
        :hold(n) => if not jobs.is_empty() { hold(tess, jobs[n % jobs.size]) }
        :run(n, outcome) => if not jobs.is_empty() {
          run(edit notebook, tess, jobs[n % jobs.size], outcome)
        }
        :write_off(n) => if not jobs.is_empty() {
          job = jobs[n % jobs.size]
          hold(tess, job)
          expect vet.post("/jobs/{job.id}/write-off", "").status() == 200
          notebook.record(job, :unclear)
        }
        :release(n) => if not jobs.is_empty() {
          job = jobs[n % jobs.size]
          hold(tess, job)
          expect tess.post("/jobs/{job.id}/release", "").text_at("status")
            == if notebook.is_too_large(job) { "withdrawn" } else { "open" }
        }
        :set_limit(n) => {
          notebook.limit = n + 1
          expect vet.put("/settings", settings_body(notebook.limit)).status() == 200

          // A job stays as it is, unless it's open and too large.
          left = unfinished_jobs(tess)
          for job in jobs {
            expect left.has(job) == (job.status == "claimed" or job.samples.size <= notebook.limit)
          }
        }
        :set_check_in(check_in) => {
          notebook.check_in = check_in
          expect vet.put("/settings", settings_body(notebook.limit, check_in: check_in)).status()
            == 200
        }
        :arrive(n, size) =>
          arrive(edit notebook, tess, notebook.pick(n), size.map(tens => 40 + 10 * tens))
        :reject(n) => reject(edit notebook, tess, notebook.pick(n).label, jobs)
        :cancel(n) => {
          Sample { label, animal, .. } = notebook.pick(n)
          is_in_time = notebook.expected.has(label)
          expect cancel_tube(ranchers[1 - animal % 2], label).status() == 404
          expect cancel_tube(ranchers[animal % 2], label).status()
            == if is_in_time { 200 } else { 409 }
          if is_in_time { notebook.reject(label, "cancelled") }
        }
        :pool => {
          expect tess.post("/pools", "").status() == 200
          notebook.fill_pools(notebook.waiting.size)
        }
        :crash => {
          kill()
          start([])
        }
      }

      notebook.check_against(ranchers, tess)
    }

    while unfinished_jobs(tess).first() is some(job) {
      notebook.note_jobs([job])
      run(edit notebook, tess, job, last)
    }

    notebook.check_against(ranchers, tess)
    summary = vet.get("/summary")
    answers =
      notebook.left_ul.count((label, _) => notebook.status(label, Set()) is "cleared" | "carrier")
    expect summary.int_at("samples.waiting") == 0 and summary.int_at("samples.testing") == 0
    expect summary.int_at("samples.expected") == notebook.expected.size
    expect summary.int_at("samples.rejected") == notebook.rejected.size
    expect summary.int_at("tests_saved") == answers - notebook.entries.size
  })
}

// Chooses one of the latest eight samples.
fn Notebook.pick(self, n: Small) -> Sample {
  latest = @samples.last_items(8)
  latest[n % latest.size]
}

fn send(
  edit notebook: Notebook,
  rancher: TestClient,
  animal: Int,
  volume_ul: Int,
  jobs: [ListedJob],
) {
  pending = Set.of(jobs.flat_map(job => job.samples))
  labels = notebook.samples.filter(sample => sample.animal == animal).map(sample => sample.label)
  earlier = labels.map(label => notebook.status(label, pending))
  is_needed = earlier.all(status => status is "flagged" | "inconclusive" | "rejected")
  reply = register(rancher, "{animal}", volume_ul)
  expect reply.status() == if is_needed { 201 } else { 409 }
  if not is_needed { return }

  must_be_alone = earlier.any(status => status != "rejected") or notebook.entries.any(entry => {
    entry.outcome == :positive and labels.any(label => entry.samples.has(label))
  })

  sample = Sample { label: reply.text_at("animals.0.label"), animal, volume_ul, must_be_alone }
  notebook.samples.push(sample)
  if notebook.check_in { notebook.expected.push(sample.label) } else { notebook.receive(sample) }
}

fn arrive(edit notebook: Notebook, technician: TestClient, sample: Sample, measured_ul: Int?) {
  is_expected = notebook.expected.has(sample.label)
  reply = send_arrivals(technician, [Arrived { label: sample.label, measured_ul }])
  expect reply.status() == if is_expected { 200 } else { 409 }
  if not is_expected { return }

  if measured_ul is some(measured) { notebook.measured_ul[sample.label] = measured }
  notebook.receive(sample)
}

fn reject(edit notebook: Notebook, technician: TestClient, label: Text, jobs: [ListedJob]) {
  own = jobs.first_where(job => job.samples.has(label))
  reply = reject_tube(technician, label)
  left = unfinished_jobs(technician)
  if own?.status != "open"
      and not notebook.expected.has(label)
      and not notebook.waiting.has(label) {
    expect reply.status() == 409 and left == jobs
    expect reply.text_at("error") == if own is none { "too_late" } else { "already_claimed" }
    return
  }

  expect reply.status() == 200
  notebook.reject(label, "lost")
  withdrawn = own else {
    expect left == jobs
    return
  }

  // Just that job goes, and its other samples are in one or two new ones.
  expect technician.get("/jobs/{withdrawn.id}").text_at("status") == "withdrawn"
  expect jobs.filter(job => not left.has(job)) == [withdrawn]
  added = left.filter(job => not jobs.has(job))
  expect added.size <= 2 and added.all(job => job.status == "open" and not job.is_repeat)
  expect added.flat_map(job => job.samples).sorted()
    == withdrawn.samples.filter(other => other != label).sorted()
}

fn hold(technician: TestClient, job: ListedJob) {
  if job.status == "open" { expect take_job(technician, job.id).status() == 200 }
}

fn run(edit notebook: Notebook, technician: TestClient, job: ListedJob, found: Outcome) {
  hold(technician, job)

  // A pool that's too dilute can miss a carrier.
  outcome = if found == :negative and notebook.is_too_large(job) { Outcome.unclear } else { found }
  expect send_result(technician, job.id, found.name).text_at("outcome") == outcome.name
  notebook.record(job, outcome)
}
