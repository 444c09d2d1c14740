// The routes by which technicians take jobs and report their results.
part draws

import error
import json { Json }
import server/http { Request, Response, SignedIn, Staff }
import server/saved_state { Tx }
import server/verbs { Verbs }
import ./access
import ./batch { Batch, Job, Outcome, Refusal, Stamp, individual_count, pool_count }
import ./labels
import ./pooling
import ./state { State, database }

pub fn add_routes(edit router: http.Router<Text>) {
  router.read("GET /jobs", list)
  router.read("GET /jobs/:id", show)
  router.write("POST /jobs/:id/claim", claim_job)
  router.write("POST /jobs/:id/result", report)
  router.write("POST /jobs/:id/release", release)
  router.write("POST /jobs/:id/write-off", write_off)
  router.write("POST /pools", pool_waiting)
}

// Clients see this as one text.
pub data JobId { batch: Text, number: Size }

pub fn JobId.text(self) -> Text { "{@batch}-{@number}" }

fn find(state: State, id: Str) -> (JobId, Batch)? {
  claim if result is some((found, batch)) {
    state.batches.row(found.batch) == batch and found.number < batch.jobs.size
  }

  // An id that was shown leads back to its own job.
  claim every shown: JobId {
    if id == shown.text()
        and state.batches.row(shown.batch) is some(batch)
        and shown.number < batch.jobs.size {
      result is some((found, _)) and found == shown
    }
  }

  (batch_id, digits) = id.cut_last('-')
  number = try Size.of(try (try digits).to_int())
  batch = try state.batches.get(batch_id)
  if number < batch.jobs.size { (JobId { batch: batch_id, number }, batch) } else { none }
}

// A tube is in at most one.
pub fn unfinished_for(state: State, label: Str) -> JobId? {
  place = try labels.find_in_batch(state, label)
  JobId { batch: place.batch_id, number: try place.batch.unfinished_at(place.position) }
}

pub type Progress = open | claimed | reported | withdrawn

// It has the tubes' labels, and nothing about their animals or ranchers.
pub data JobView is Json {
  id: Text,
  samples: List<Text>,
  draw_ul: Int,  // from each sample
  is_repeat: Bool,
  status: Progress,
  outcome: Outcome?,
  by: Text?,
  at: Moment?,
}

pub fn view(id: JobId, batch: Batch) -> JobView {
  claim result.id == id.text() and describes(result, batch, batch.jobs[id.number])

  job = batch.jobs[id.number]
  (status, stamp): (Progress, Stamp?) = match job.stage {
    :open => (:open, none)
    :claimed(claimed) => (:claimed, claimed)
    :reported(_, reported) => (:reported, reported)
    :withdrawn => (:withdrawn, none)
  }

  JobView {
    id: id.text(),
    samples: batch.tubes[job.span.from..job.span.to].map(tube => tube.label),
    draw_ul: job.draw_ul(batch.assay),
    is_repeat: job.is_repeat,
    status,
    outcome: job.outcome(),
    by: stamp?.by,
    at: stamp?.at,
  }
}

// It lists just the job's own tubes, with the amount for that kind of test, and the job's result.
spec fn describes(shown: JobView, batch: Batch, job: Job) -> Bool {
  shown.samples.size == job.span.to - job.span.from
    and (every i, label in shown.samples { batch.tubes.get(job.span.from + i)?.label == label })
    and shown.draw_ul
      == (if shown.status == :withdrawn {
        0
      } else if shown.samples.size == 1 {
        batch.assay.individual_draw_ul
      } else {
        batch.assay.pooled_draw_ul
      })
    and match job.stage {
      :open => shown.status == :open and shown.outcome is none
      :claimed(_) => shown.status == :claimed and shown.outcome is none
      :reported(outcome, _) => shown.status == :reported and shown.outcome == outcome
      :withdrawn => shown.status == :withdrawn and shown.outcome is none
    }
}

type Filter = open | claimed | mine
data Wanted is http.Query { from: Text = "", status: Filter = :open }
data Jobs is Json { jobs: List<JobView>, waiting_samples: Int, next: Text? }

// A page has the jobs of up to 50 batches, oldest batch first.
fn list(caller: SignedIn<Text>, request: Request, wanted: Wanted) -> Jobs {
  access.check_lab_staff(caller.role)
  database.read(request, state => {
    unfinished = state.batches.all_with_key(it => it.is_finished, false)
    page = unfinished.page<List<JobView>>(wanted.from, 50, (id, batch) => {
      var jobs = List<JobView>()
      for number, job in batch.jobs {
        is_wanted = match wanted.status {
          :open => job.stage is :open
          :claimed => job.stage is :claimed(_)
          :mine => job.holder() == caller.id
        }

        if is_wanted { jobs.push(view(JobId { batch: id, number }, batch)) }
      }

      if jobs.is_empty() { none } else { jobs }
    })

    Jobs {
      jobs: page.items.flat_map(jobs => jobs),
      waiting_samples: state.waiting.size(),
      next: page.next,
    }
  })
}

fn show(caller: SignedIn<Text>, id: Str) -> JobView {
  access.check_lab_staff(caller.role)
  (job, batch) = error.found(find(database.state(), id))
  view(job, batch)
}

fn claim_job(caller: SignedIn<Text>, request: Request, id: Str) -> Response {
  database.write(request, caller, (state, tx) => {
    access.check_role(tx.role, :technician)
    change_job(edit state, id, (batch, number) => batch.hand_out(number, stamp_of(tx)))
  })
}

data NewResult is Json { outcome: Outcome }

fn report(caller: SignedIn<Text>, request: Request, id: Str, new: NewResult) -> Response {
  database.write(request, caller, (state, tx) => {
    access.check_role(tx.role, :technician)
    change_job(edit state, id, (batch, number) => batch.report(number, new.outcome, stamp_of(tx)))
  })
}

fn release(caller: SignedIn<Text>, request: Request, id: Str) -> Response {
  database.write(request, caller, (state, tx) => {
    access.check_role(tx.role, :technician)
    change_job(edit state, id, (batch, number) => batch.release(number, tx.user_id))
  })
}

fn write_off(vet: Staff<Text>, request: Request, id: Str) -> Response {
  database.write(request, vet, (state, tx) => {
    access.check_role(tx.role, :veterinarian)
    change_job(edit state, id, (batch, number) => batch.write_off(number, stamp_of(tx)))
  })
}

data Pooled is Json { samples: Int }

// The lab decides when to stop waiting for a pool to fill.
fn pool_waiting(caller: SignedIn<Text>, request: Request) -> Response {
  database.write(request, caller, (state, tx) => {
    access.check_lab_staff(tx.role)
    http.json_of(200, Pooled { samples: pooling.pool_the_rest(edit state, edit tx) })
  })
}

fn stamp_of(tx: Tx) -> Stamp { Stamp { by: tx.user_id, at: tx.now } }

// Responds with the job as `change` leaves it.
fn change_job(edit state: State, id: Str, change: fn(edit Batch, Size) fails Refusal) -> Response {
  (job, found) = error.found(find(state, id))
  var batch = found
  change(edit batch, job.number) catch refusal { fail explain(refusal) }
  state.batches.put(job.batch, batch)
  http.json_of(200, view(job, batch))
}

fn explain(refusal: Refusal) -> error.Error {
  match refusal {
    :already_claimed => error.conflict("the job is already claimed", code: "already_claimed")
    :not_claimed => error.conflict("nobody has claimed the job", code: "not_claimed")
    :not_yours => error.forbidden("another technician has the job", code: "not_yours")
    :already_reported => error.conflict("the job has a result", code: "already_reported")
    :withdrawn => error.conflict("the job was withdrawn", code: "withdrawn")
  }
}
