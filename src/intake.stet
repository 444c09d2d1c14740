// How a sample reaches the lab, either as it's registered or when its tube is checked in.
import error
import server/saved_state { Tx }
import ./batch { Batch, Tube }
import ./lab { Measured }
import ./rejecting
import ./results
import ./state { Expected, State }
import ./terms {
  has_arrived, has_enough_to_pool, has_one_place_each, is_accounted_for, is_in_lab, is_kept_alone,
  is_nowhere, only_checks_in, only_takes_in, spoils_no_sample,
}

// A new sample is expected if the lab checks tubes in, and is otherwise taken to be there already.
// The caller has checked that it's enough for an individual test.
pub fn register(edit state: State, edit tx: Tx, sample: Tube, must_be_alone: Bool) {
  claim if succeeds {
    only_takes_in(old state, state) and spoils_no_sample(old state, state)
  }

  claim if succeeds and state.settings?.check_in == true {
    state.expected.row(sample.label) is not none
  }

  claim if succeeds and must_be_alone { is_kept_alone(state, sample.label) }
  claim if succeeds and has_one_place_each(old state) and is_nowhere(old state, sample.label) {
    has_one_place_each(state)
  }

  claim if succeeds {
    every other: Tube {
      is_accounted_for(state, other)
        == (other == sample.as_registered() or is_accounted_for(old state, other))
    }
  }

  if not state.require_settings().check_in {
    return receive(edit state, edit tx, sample, must_be_alone)
  }

  state.expected.insert(sample.label, Expected {
    volume_ul: sample.volume_ul,
    must_be_alone,
    registered_at: tx.now,
    order: tx.new_id(),
  })
}

pub fn check_in(edit state: State, edit tx: Tx, label: Str, measured_ul: Measured?) {
  claim if succeeds { only_checks_in(old state, state) }
  claim if succeeds {
    (old state).expected.row(label) is some(was)
      and has_arrived(state, Tube { label, volume_ul: was.volume_ul, measured_ul })
  }

  expected = take_expected(edit state, label)
  tube = Tube { label, volume_ul: expected.volume_ul, measured_ul }
  if tube.usable_ul() < state.require_settings().assay.individual_draw_ul {
    rejecting.reject_unpooled(edit state, tube, :too_little)
  } else {
    receive(edit state, edit tx, tube, expected.must_be_alone)
  }
}

pub fn take_expected(edit state: State, label: Str) -> Expected {
  expected = state.expected.get(label) else {
    if results.standing_of(state, label) is none { fail error.not_found() }
    fail error.conflict("the tube isn't expected", code: "not_expected")
  }

  state.expected.remove(label)
  expected
}

// A tube waits for a pool, unless it has to be tested alone.
fn receive(edit state: State, edit tx: Tx, take tube: Tube, must_be_alone: Bool) {
  claim if succeeds and has_one_place_each(old state) and is_nowhere(old state, tube.label) {
    has_one_place_each(state)
  }

  claim if succeeds and has_enough_to_pool(old state) { has_enough_to_pool(state) }
  claim if succeeds {
    every other: Tube {
      is_in_lab(state, other) == (other == tube or is_in_lab(old state, other))
    }
  }

  claim if succeeds { spoils_no_sample(old state, state) }

  assay = state.require_settings().assay
  if must_be_alone or not batch.can_be_pooled(assay, tube.usable_ul()) {
    state.batches.insert(tx.new_id(), Batch(assay, [tube]))
  } else {
    state.waiting.insert(tx.new_id(), tube)
  }
}
