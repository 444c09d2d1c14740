// How a tube is rejected, whether it's expected, waiting or in a batch.
import error
import ./batch { Mishap, RejectionRefusal, Tube }
import ./intake
import ./labels
import ./state { Reason, Rejected, State, reason_for }
import ./terms { is_rejected_anywhere }

pub fn reject(edit state: State, label: Str, mishap: Mishap) {
  // It rejects the tube that has this label, and no other.
  claim if succeeds {
    every other: Text {
      is_rejected_anywhere(state, other)
        == (other == label or is_rejected_anywhere(old state, other))
    }
  }

  if state.expected.get(label) is some(expected) {
    state.expected.remove(label)
    return reject_unpooled(edit state, expected.tube(label), reason_for(mishap))
  }

  if state.waiting.find(it => it.label, label) is some((id, tube)) {
    state.waiting.remove(id)
    return reject_unpooled(edit state, tube, reason_for(mishap))
  }

  if state.rejected.has(label) { fail explain(:too_late) }
  var place = error.found(labels.find_in_batch(state, label))
  place.batch.reject(place.position, mishap) catch refusal { fail explain(refusal) }
  state.batches.put(place.batch_id, place.batch)
}

fn explain(refusal: RejectionRefusal) -> error.Error {
  match refusal {
    :already_claimed => error.conflict("the tube's job is claimed", code: "already_claimed")
    :too_late => error.conflict("the tube is rejected, or has no test left", code: "too_late")
  }
}

pub fn cancel(edit state: State, label: Str) {
  expected = intake.take_expected(edit state, label)
  reject_unpooled(edit state, expected.tube(label), :cancelled)
}

// The caller has taken the tube from where it was.
pub fn reject_unpooled(edit state: State, tube: Tube, reason: Reason) {
  state.rejected.insert(tube.label, Rejected {
    volume_ul: tube.volume_ul,
    measured_ul: tube.measured_ul,
    reason,
  })
}
