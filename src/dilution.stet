// What's proved of every change about the dilution limit that's in force, which is the lab's and
// not a batch's own.
import ./batch { Batch }
import ./state { State }

spec fn limit_in_force(state: State) -> Int { state.settings?.assay.dilution_limit else 0 }

// Every change keeps this true. So did the releases that couldn't change the limit while a batch
// was unfinished.
pub spec fn batches_heed_limit(state: State) -> Bool {
  every id: Text {
    if state.batches.row(id) is some(batch) { heeds(batch, limit_in_force(state)) }
  }
}

spec fn heeds(batch: Batch, limit: Int) -> Bool {
  batch.assay.dilution_limit <= limit or every job in batch.jobs {
    if job.stage is :open | :claimed(_) { job.span.to - job.span.from <= limit }
  }
}

pub proof fn a_new_server_heeds_the_limit() { claim batches_heed_limit(State {}) }

// No technician is offered a pool that's larger than the limit.
pub proof fn nothing_dilute_is_offered(state: State) {
  require batches_heed_limit(state)
  claim every id: Text {
    if state.batches.row(id) is some(batch) {
      every job in batch.jobs {
        if job.stage is :open { job.span.to - job.span.from <= limit_in_force(state) }
      }
    }
  }
}

// Only a negative clears anyone, and none is recorded for a pool that's larger than the limit.
pub spec fn takes_no_dilute_negative(before: State, after: State) -> Bool {
  every id: Text {
    if after.batches.row(id) is some(batch) {
      every number, job in batch.jobs {
        if job.stage is :reported(:negative, _) {
          job.span.to - job.span.from <= limit_in_force(after)
            or (before.batches.row(id) is some(earlier)
              and number < earlier.jobs.size
              and earlier.jobs[number].stage == job.stage)
        }
      }
    }
  }
}
