// What a rancher or the lab is told about a sample, which is found by the label on its tube.
import json { Json }
import ./batch { Batch, Job, Tube }
import ./state { Reason, State, reason_for }
import ./verdicts { Verdict }

pub table Status | needs_new_sample: Bool {
  expected       | false
  waiting        | false
  testing        | false
  cleared        | false
  carrier        | false
  flagged        | true
  inconclusive   | true
  rejected       | true
}

pub Status is Json

// A tube as the lab has it now.
pub data Standing { tube: Tube, status: Status, reason: Reason? = none }

pub fn standing_of(state: State, label: Str) -> Standing? {
  claim if result is some(standing) { is_status_of(standing.status, state, label) }

  if state.batches.find(it => it.label, label) is some((_, batch)) {
    position = batch.tubes.find_where(tube => tube.label == label)
      else panic("the index found the batch by this label")

    status = status_for(verdicts.verdict(batch, position))
    reason = batch.mishap_at(position).map(mishap => reason_for(mishap))
    return Standing { tube: batch.tubes[position], status, reason }
  }

  if state.expected.get(label) is some(expected) {
    return Standing { tube: expected.tube(label), status: :expected }
  }

  if state.rejected.get(label) is some(rejected) {
    return Standing { tube: rejected.tube(label), status: :rejected, reason: rejected.reason }
  }

  (_, tube) = try state.waiting.find(it => it.label, label)
  Standing { tube, status: :waiting }
}

table status_for(verdict: Verdict) -> Status {
  :testing      => :testing
  :cleared      => :cleared
  :carrier      => :carrier
  :flagged      => :flagged
  :inconclusive => :inconclusive
  :rejected     => :rejected
}

pub fn standing_of_sample(state: State, sample: Tube) -> Standing {
  standing_of(state, sample.label) else panic("every sample that was registered is somewhere")
}

pub fn status_of(state: State, sample: Tube) -> Status {
  claim is_status_of(result, state, sample.label)

  standing_of_sample(state, sample).status
}

// A pool may have missed this animal's trait, or found it and never said whose it was. So none of
// the animal's later samples goes into another.
pub fn rules_out_pooling(state: State, sample: Tube) -> Bool {
  claim result == is_suspect(state, sample.label)

  (_, batch) = state.batches.find(it => it.label, sample.label) else return false
  position = batch.tubes.find_where(tube => tube.label == sample.label)
    else panic("the index found the batch by this label")

  match verdicts.verdict(batch, position) {
    :flagged | :inconclusive => true
    :rejected => batch.jobs.any(job => job.span.has(position) and job.outcome() == :positive)
    :testing | :cleared | :carrier => false
  }
}

// A sample's status is the verdict on the tube that has its label. If no batch has that, it says
// where the tube is.
pub spec fn is_status_of(status: Status, state: State, label: Text) -> Bool {
  (is_in_a_batch(state, label) or status == status_outside_batches(state, label))
    and every id: Text {
      if state.batches.row(id) is some(batch) {
        every position, tube in batch.tubes {
          if tube.label == label { reports(status, verdicts.verdict(batch, position)) }
        }
      }
    }
}

spec fn status_outside_batches(state: State, label: Text) -> Status {
  if state.expected.row(label) is not none { return :expected }
  if state.rejected.row(label) is not none { :rejected } else { :waiting }
}

pub spec fn is_in_a_batch(state: State, label: Text) -> Bool {
  any id: Text {
    state.batches.row(id) is some(batch) and any tube in batch.tubes { tube.label == label }
  }
}

pub spec fn is_rejected_from_a_batch(state: State, label: Text) -> Bool {
  any id: Text {
    state.batches.row(id) is some(batch)
      and any position, tube in batch.tubes { tube.label == label and batch.is_rejected(position) }
  }
}

// The sample is flagged or inconclusive, or it was in a positive pool and its tube was rejected.
pub spec fn is_suspect(state: State, label: Text) -> Bool {
  any id: Text {
    state.batches.row(id) is some(batch) and any position, tube in batch.tubes {
      tube.label == label
        and (verdicts.verdict(batch, position) is :flagged | :inconclusive
          or (batch.is_rejected(position) and any job in batch.jobs {
            verdicts.includes(job, position) and verdicts.is_positive(job)
          }))
    }
  }
}

spec fn reports(status: Status, verdict: Verdict) -> Bool {
  (status, verdict) is (:testing, :testing)
    | (:cleared, :cleared)
    | (:carrier, :carrier)
    | (:flagged, :flagged)
    | (:inconclusive, :inconclusive)
    | (:rejected, :rejected)
}

// ## The spec's rules, for a label

pub proof fn a_carrier_has_tested_positive_alone(status: Status, state: State, label: Text) {
  require is_status_of(status, state, label)
  claim (status == :carrier) == any id: Text {
    state.batches.row(id) is some(batch) and any job in batch.jobs {
      job.span.size() == 1 and is_in(batch, job, label) and job.stage is :reported(:positive, _)
    }
  }
}

pub proof fn a_flagged_pool_clears_nobody(status: Status, state: State, label: Text) {
  require is_status_of(status, state, label)
  claim if is_rejected_from_a_batch(state, label) {
    status == :rejected
  } else {
    (status == :flagged) == any id: Text {
      state.batches.row(id) is some(batch) and any pool in batch.jobs {
        is_in(batch, pool, label) and verdicts.is_contradicted(batch, pool)
      }
    }
  }
}

pub proof fn a_cleared_sample_has_tested_negative(status: Status, state: State, label: Text) {
  require is_status_of(status, state, label) and status == :cleared
  claim any id: Text {
    state.batches.row(id) is some(batch) and any job in batch.jobs {
      is_in(batch, job, label) and job.stage is :reported(:negative, _)
    }
  }
}

// `State.rules` requires this of every change.
pub spec fn keeps_results(before: State, after: State) -> Bool {
  every id: Text {
    if before.batches.row(id) is some(earlier) {
      after.batches.row(id) is some(later) and later.continues(earlier)
    }
  }
}

pub proof fn a_result_is_final(
  given: Status,
  before: State,
  now: Status,
  after: State,
  label: Text,
) {
  require is_status_of(given, before, label) and is_status_of(now, after, label)
  require keeps_results(before, after) and given is not :expected | :waiting | :testing
  require given != :rejected or is_in_a_batch(before, label)
  claim now == given

  prove every id: Text {
    if before.batches.row(id) is some(earlier) {
      every tube in earlier.tubes {
        if tube.label == label { now == given }
      }
    }
  } by {
    if before.batches.row(id) is some(earlier) and after.batches.row(id) is some(later) {
      prove every position, tube in earlier.tubes {
        if tube.label == label { now == given }
      } by {
        verdicts.a_verdict_is_final(earlier, later, position)
      }
    }
  }
}

pub spec fn is_in(batch: Batch, job: Job, label: Text) -> Bool {
  any position, tube in batch.tubes { tube.label == label and verdicts.includes(job, position) }
}
