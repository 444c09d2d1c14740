// How a sample gets from its rancher into a batch, or is rejected on the way or after.
import error
import server/saved_state { Tx }
import ./batch { Batch, Mishap, RejectionRefusal, Tube }
import ./lab { Measured, Settings }
import ./labels
import ./results
import ./state { Expected, Reason, Rejected, State, reason_for }
import ./terms {
  can_pool_waiting, has_arrived, has_enough_to_pool, has_one_place_each, has_same_tubes,
  is_accounted_for, is_given_up, is_in_lab, is_kept_alone, is_nowhere, only_adds_batches,
  only_checks_in, only_takes_in, spoils_no_sample,
}

pub fn settings_of(state: State) -> Settings {
  state.settings
    else fail error.conflict("the veterinarian hasn't set up the lab yet", code: "not_set_up")
}

// A new sample is expected if the lab checks tubes in, and is otherwise taken to be there already.
pub fn register(edit state: State, edit tx: Tx, sample: Tube, must_be_alone: Bool) {
  claim if succeeds {
    only_takes_in(old state, state) and spoils_no_sample(old state, state)
  }

  claim if succeeds and state.settings?.check_in == true {
    state.expected.row(sample.label) is not none
  }

  claim if succeeds and must_be_alone { is_kept_alone(state, sample.label) }
  claim if succeeds and has_one_place_each(old state) and is_nowhere(old state, sample.label) {
    has_one_place_each(state)
  }

  claim if succeeds {
    every other: Tube {
      is_accounted_for(state, other)
        == (other == sample.as_registered() or is_accounted_for(old state, other))
    }
  }

  settings = settings_of(state)
  assay = settings.assay
  if sample.volume_ul < assay.individual_draw_ul {
    fail error.new(422, "a sample needs at least {assay.individual_draw_ul} µL", code: "too_little")
  }

  if not settings.check_in { return receive(edit state, edit tx, sample, must_be_alone) }
  state.expected.insert(sample.label, Expected {
    volume_ul: sample.volume_ul,
    must_be_alone,
    registered_at: tx.now,
    order: tx.new_id(),
  })
}

pub fn check_in(edit state: State, edit tx: Tx, label: Str, measured_ul: Measured?) {
  claim if succeeds { only_checks_in(old state, state) }
  claim if succeeds {
    (old state).expected.row(label) is some(was)
      and has_arrived(state, Tube { label, volume_ul: was.volume_ul, measured_ul })
  }

  expected = take_expected(edit state, label)
  tube = Tube { label, volume_ul: expected.volume_ul, measured_ul }
  if tube.usable_ul() < settings_of(state).assay.individual_draw_ul {
    reject(edit state, tube, :too_little)
  } else {
    receive(edit state, edit tx, tube, expected.must_be_alone)
  }
}

pub fn cancel(edit state: State, label: Str) {
  expected = take_expected(edit state, label)
  reject(edit state, expected.tube(label), :cancelled)
}

pub fn give_up(edit state: State, label: Str, mishap: Mishap) {
  // It rejects the tube that has this label, and no other.
  claim if succeeds {
    every other: Text {
      is_given_up(state, other) == (other == label or is_given_up(old state, other))
    }
  }

  if state.expected.get(label) is some(expected) {
    state.expected.remove(label)
    return reject(edit state, expected.tube(label), reason_for(mishap))
  }

  if state.waiting.find(it => it.label, label) is some((id, tube)) {
    state.waiting.remove(id)
    return reject(edit state, tube, reason_for(mishap))
  }

  if state.rejected.has(label) { fail explain(:too_late) }
  var place = error.found(labels.find_in_batch(state, label))
  place.batch.reject(place.position, mishap) catch refusal { fail explain(refusal) }
  state.batches.put(place.batch_id, place.batch)
}

fn explain(refusal: RejectionRefusal) -> error.Error {
  match refusal {
    :already_claimed => error.conflict("the tube's job is claimed", code: "already_claimed")
    :too_late => error.conflict("the tube is rejected, or has no test left", code: "too_late")
  }
}

fn take_expected(edit state: State, label: Str) -> Expected {
  expected = state.expected.get(label) else {
    if results.standing_of(state, label) is none { fail error.not_found() }
    fail error.conflict("the tube isn't expected", code: "not_expected")
  }

  state.expected.remove(label)
  expected
}

// A tube waits for a pool, unless it has to be tested alone.
fn receive(edit state: State, edit tx: Tx, take tube: Tube, must_be_alone: Bool) {
  claim if succeeds and has_one_place_each(old state) and is_nowhere(old state, tube.label) {
    has_one_place_each(state)
  }

  claim if succeeds and has_enough_to_pool(old state) { has_enough_to_pool(state) }
  claim if succeeds {
    every other: Tube {
      is_in_lab(state, other) == (other == tube or is_in_lab(old state, other))
    }
  }

  claim if succeeds { spoils_no_sample(old state, state) }

  assay = settings_of(state).assay
  if must_be_alone or not batch.can_be_pooled(assay, tube.usable_ul()) {
    state.batches.insert(tx.new_id(), Batch(assay, [tube]))
  } else {
    state.waiting.insert(tx.new_id(), tube)
  }
}

// The caller has taken the tube from where it was.
fn reject(edit state: State, tube: Tube, reason: Reason) {
  state.rejected.insert(tube.label, Rejected {
    volume_ul: tube.volume_ul,
    measured_ul: tube.measured_ul,
    reason,
  })
}

// Makes as many full pools as it can, oldest samples first.
pub fn fill_pools(edit state: State, edit tx: Tx) {
  claim if succeeds and has_one_place_each(old state) { has_one_place_each(state) }
  claim if succeeds and has_enough_to_pool(old state) { can_pool_waiting(state) }
  claim if succeeds { has_same_tubes(old state, state) }
  claim if succeeds { only_adds_batches(old state, state) }

  size = settings_of(state).pool_size()
  while state.waiting.size() >= size { pool_oldest(edit state, edit tx, size) }
}

// Pools all that's waiting, though it doesn't fill a pool, and returns how many tubes that was.
pub fn pool_the_rest(edit state: State, edit tx: Tx) -> Size {
  claim if succeeds and has_one_place_each(old state) { has_one_place_each(state) }
  claim if succeeds {
    state.waiting.size() == 0 and has_same_tubes(old state, state)
  }

  count = state.waiting.size()
  if count > 0 { pool_oldest(edit state, edit tx, count) }
  count
}

fn pool_oldest(edit state: State, edit tx: Tx, count: Size) {
  claim if succeeds and has_one_place_each(old state) { has_one_place_each(state) }
  claim if succeeds and has_enough_to_pool(old state) { has_enough_to_pool(state) }
  claim if succeeds {
    state.waiting.size() == max((old state).waiting.size() - count, 0)
  }

  claim if succeeds { has_same_tubes(old state, state) }
  claim if succeeds { only_adds_batches(old state, state) }

  oldest = state.waiting.all().limit(count).to_list()
  for done, (id, _) in oldest {
    invariant every other: Text {
      state.waiting.row(other)
        == if (any i in 0..done { oldest[i].0 == other }) {
          none
        } else {
          (old state).waiting.row(other)
        }
    }

    invariant state.waiting.size() == (old state).waiting.size() - done

    state.waiting.remove(id)
  }

  batch = Batch(settings_of(state).assay, oldest.map(((_, tube)) => tube))
  spec pooled = batch.tubes
  prove every (_, tube) in oldest { pooled.has(tube) }
  prove every tube in pooled {
    any (id, _) in oldest { (old state).waiting.row(id) == tube }
  }

  batch_id = tx.new_id()
  state.batches.insert(batch_id, batch)
  prove state.batches.row(batch_id)?.tubes == pooled
  prove every tube: Tube {
    if is_in_lab(state, tube) { is_in_lab(old state, tube) }
  }

  prove every tube: Tube {
    if is_in_lab(old state, tube) { is_in_lab(state, tube) }
  }
}
