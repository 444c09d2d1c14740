// What a rancher or the lab is told about a sample, which is found by the label on its tube.
import json { Json }
import ./batch { Tube }
import ./labels { Place }
import ./state { Reason, State, reason_for }
import ./terms { is_status_of, is_suspect }
import ./verdicts { Verdict }

pub table Status | needs_new_sample: Bool {
  expected       | false
  waiting        | false
  testing        | false
  cleared        | false
  carrier        | false
  flagged        | true
  inconclusive   | true
  rejected       | true
}

pub Status is Json

// A tube as the lab has it now.
pub data Standing { tube: Tube, status: Status, reason: Reason? = none }

pub fn standing_of(state: State, label: Str) -> Standing? {
  claim if result is some(standing) { is_status_of(standing.status, state, label) }

  if labels.find_in_batch(state, label) is some(Place { batch, position, .. }) {
    status = status_for(verdicts.verdict(batch, position))
    reason = batch.mishap_at(position).map(mishap => reason_for(mishap))
    return Standing { tube: batch.tubes[position], status, reason }
  }

  if state.expected.get(label) is some(expected) {
    return Standing { tube: expected.tube(label), status: :expected }
  }

  if state.rejected.get(label) is some(rejected) {
    return Standing { tube: rejected.tube(label), status: :rejected, reason: rejected.reason }
  }

  (_, tube) = try state.waiting.find(it => it.label, label)
  Standing { tube, status: :waiting }
}

table status_for(verdict: Verdict) -> Status {
  :testing      => :testing
  :cleared      => :cleared
  :carrier      => :carrier
  :flagged      => :flagged
  :inconclusive => :inconclusive
  :rejected     => :rejected
}

pub fn standing_of_sample(state: State, sample: Tube) -> Standing {
  standing_of(state, sample.label) else panic("every sample that was registered is somewhere")
}

pub fn status_of(state: State, sample: Tube) -> Status {
  claim is_status_of(result, state, sample.label)

  standing_of_sample(state, sample).status
}

// A pool may have missed this animal's trait, or found it and never said whose it was. So none of
// the animal's later samples goes into another.
pub fn rules_out_pooling(state: State, sample: Tube) -> Bool {
  claim result == is_suspect(state, sample.label)

  Place { batch, position, .. } = labels.find_in_batch(state, sample.label) else return false
  match verdicts.verdict(batch, position) {
    :flagged | :inconclusive => true
    :rejected => batch.jobs.any(job => job.span.has(position) and job.outcome() == :positive)
    :testing | :cleared | :carrier => false
  }
}
