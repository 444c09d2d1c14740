// What's proved of every change about where a tube is: expected, waiting, rejected or in a batch.
import ./batch { Tube }
import ./custody { is_accounted_for }
import ./results { Status }
import ./state { State }

// No label is in two of those places, or waits twice.
pub spec fn has_one_place_each(state: State) -> Bool {
  (every label: Text {
    state.expected.row(label) is none or state.rejected.row(label) is none
  })
    and (every id: Text {
      if state.waiting.row(id) is some(tube) {
        is_neither_expected_nor_rejected(state, tube.label)
          and not results.is_in_a_batch(state, tube.label)
          and every other: Text { other == id or state.waiting.row(other)?.label != tube.label }
      }
    })
    and every id: Text {
      if state.batches.row(id) is some(batch) {
        every tube in batch.tubes { is_neither_expected_nor_rejected(state, tube.label) }
      }
    }
}

pub spec fn is_nowhere(state: State, label: Text) -> Bool {
  is_neither_expected_nor_rejected(state, label)
    and not results.is_in_a_batch(state, label)
    and every id: Text { state.waiting.row(id)?.label != label }
}

spec fn is_neither_expected_nor_rejected(state: State, label: Text) -> Bool {
  state.expected.row(label) is none and state.rejected.row(label) is none
}

pub proof fn a_new_server_has_one_place_each() { claim has_one_place_each(State {}) }

pub proof fn an_unused_label_is_nowhere(state: State, label: Text) {
  require custody.is_in_order(state)
  require every key: (Text, Text) {
    if state.animals.row(key) is some(row) { not custody.has_label(row, label) }
  }

  claim is_nowhere(state, label)

  prove every sample: Tube {
    if is_accounted_for(state, sample) { sample.label != label }
  }

  prove if state.expected.row(label) is some(row) { is_accounted_for(state, row.tube(label)) }
  prove if state.rejected.row(label) is some(row) {
    is_accounted_for(state, row.tube(label).as_registered())
  }

  prove every tube: Tube {
    if custody.is_in_lab(state, tube) {
      is_accounted_for(state, tube.as_registered()) and tube.label != label
    }
  }
}

// A tube that hasn't come, or was rejected before it was pooled, is in no job, and so is never
// shown a verdict.
pub proof fn an_absent_tube_clears_nobody(status: Status, state: State, label: Text) {
  require has_one_place_each(state) and results.is_status_of(status, state, label)
  claim (status == :expected) == (state.expected.row(label) is not none)
  claim (status == :rejected)
    == (state.rejected.row(label) is not none or results.is_rejected_from_a_batch(state, label))
  claim if status == :expected or state.rejected.row(label) is not none {
    not results.is_in_a_batch(state, label)
  }
}

// However it was rejected, a sample that's shown as that is in no unfinished job.
pub proof fn a_rejected_sample_has_no_job(state: State, label: Text) {
  require has_one_place_each(state) and results.is_status_of(:rejected, state, label)
  claim every id: Text {
    if state.batches.row(id) is some(batch) {
      every job in batch.jobs {
        if job.stage is :open | :claimed(_) { not results.is_in(batch, job, label) }
      }
    }
  }
}
