// What follows, for ranchers and the lab, from what `State.rules` proves of every change.
import ./batch { Tube }
import ./results { Status }
import ./state { State }
import ./terms {
  animal_at, batches_heed_limit, can_pool_waiting, has_label, has_one_place_each, is_accounted_for,
  is_in_a_batch, is_in_job, is_in_lab, is_nowhere, is_rejected_from_a_batch, is_status_of,
  keeps_animals, keeps_results, lab_matches_herds, limit_in_force,
}
import ./verdicts

// ## A new server starts with what every change keeps

pub proof fn a_new_server_has_no_stray_tubes() {
  claim lab_matches_herds(State {}) and can_pool_waiting(State {})
}

pub proof fn a_new_server_has_one_place_each() { claim has_one_place_each(State {}) }

pub proof fn a_new_server_heeds_the_limit() { claim batches_heed_limit(State {}) }

// ## Results

pub proof fn a_carrier_has_tested_positive_alone(status: Status, state: State, label: Text) {
  require is_status_of(status, state, label)
  claim (status == :carrier) == any id: Text {
    state.batches.row(id) is some(batch) and any job in batch.jobs {
      job.span.size() == 1 and is_in_job(batch, job, label) and job.stage is :reported(:positive, _)
    }
  }
}

pub proof fn a_flagged_pool_clears_nobody(status: Status, state: State, label: Text) {
  require is_status_of(status, state, label)
  claim if is_rejected_from_a_batch(state, label) {
    status == :rejected
  } else {
    (status == :flagged) == any id: Text {
      state.batches.row(id) is some(batch) and any pool in batch.jobs {
        is_in_job(batch, pool, label) and verdicts.is_contradicted(batch, pool)
      }
    }
  }
}

pub proof fn a_cleared_sample_has_tested_negative(status: Status, state: State, label: Text) {
  require is_status_of(status, state, label) and status == :cleared
  claim any id: Text {
    state.batches.row(id) is some(batch) and any job in batch.jobs {
      is_in_job(batch, job, label) and job.stage is :reported(:negative, _)
    }
  }
}

pub proof fn a_result_is_final(
  given: Status,
  before: State,
  now: Status,
  after: State,
  label: Text,
) {
  require is_status_of(given, before, label) and is_status_of(now, after, label)
  require keeps_results(before, after) and given is not :expected | :waiting | :testing
  require given != :rejected or is_in_a_batch(before, label)
  claim now == given

  prove every id: Text {
    if before.batches.row(id) is some(earlier) {
      every tube in earlier.tubes {
        if tube.label == label { now == given }
      }
    }
  } by {
    if before.batches.row(id) is some(earlier) and after.batches.row(id) is some(later) {
      prove every position, tube in earlier.tubes {
        if tube.label == label { now == given }
      } by {
        verdicts.a_verdict_is_final(earlier, later, position)
      }
    }
  }
}

// Once an animal is cleared or named a carrier, no change can show its rancher anything else.
pub proof fn an_answer_is_final(
  before: State,
  after: State,
  key: (Text, Text),
  given: Status,
  now: Status,
) {
  require keeps_animals(before, after) and keeps_results(before, after)
  require animal_at(before, key) is some(was) and is_status_of(given, before, was.sample.label)
  require given is :cleared | :carrier
  claim animal_at(after, key) is some(animal)
    and if is_status_of(now, after, animal.sample.label) { now == given }

  if animal_at(before, key) is some(was) and is_status_of(now, after, was.sample.label) {
    a_result_is_final(given, before, now, after, was.sample.label)
  }
}

// ## Tubes and jobs

pub proof fn an_unused_label_is_nowhere(state: State, label: Text) {
  require lab_matches_herds(state)
  require every key: (Text, Text) {
    if state.animals.row(key) is some(row) { not has_label(row, label) }
  }

  claim is_nowhere(state, label)

  prove every sample: Tube {
    if is_accounted_for(state, sample) { sample.label != label }
  }

  prove if state.expected.row(label) is some(row) { is_accounted_for(state, row.tube(label)) }
  prove if state.rejected.row(label) is some(row) {
    is_accounted_for(state, row.tube(label).as_registered())
  }

  prove every tube: Tube {
    if is_in_lab(state, tube) {
      is_accounted_for(state, tube.as_registered()) and tube.label != label
    }
  }
}

// A tube that hasn't come, or was rejected before it was pooled, is in no job, and so is never
// shown a verdict.
pub proof fn an_absent_tube_clears_nobody(status: Status, state: State, label: Text) {
  require has_one_place_each(state) and is_status_of(status, state, label)
  claim (status == :expected) == (state.expected.row(label) is not none)
  claim (status == :rejected)
    == (state.rejected.row(label) is not none or is_rejected_from_a_batch(state, label))
  claim if status == :expected or state.rejected.row(label) is not none {
    not is_in_a_batch(state, label)
  }
}

// However it was rejected, a sample that's shown as that is in no unfinished job.
pub proof fn a_rejected_sample_has_no_job(state: State, label: Text) {
  require has_one_place_each(state) and is_status_of(:rejected, state, label)
  claim every id: Text {
    if state.batches.row(id) is some(batch) {
      every job in batch.jobs {
        if job.stage is :open | :claimed(_) { not is_in_job(batch, job, label) }
      }
    }
  }
}

// No technician is offered a pool that's larger than the limit.
pub proof fn nothing_dilute_is_offered(state: State) {
  require batches_heed_limit(state)
  claim every id: Text {
    if state.batches.row(id) is some(batch) {
      every job in batch.jobs {
        if job.stage is :open { job.span.to - job.span.from <= limit_in_force(state) }
      }
    }
  }
}
