// The terms in which claims speak of the stored data. None of them runs, and none may be merged
// with the code that it checks. One that compares two states takes `before` and then `after`.
import server/private_rows { Private }
import ./batch { Batch, Job, Tube }
import ./results { Status }
import ./state { Animal, Rejected, State }
import ./verdicts { Verdict }

// ## Animals

pub spec fn animal_at(state: State, key: (Text, Text)) -> Animal? {
  row = try state.animals.row(key)
  row.read(private_rows.read_as(row.owner))
}

pub spec fn has_label(row: Private<Animal>, label: Text) -> Bool {
  row.read(private_rows.read_as(row.owner)) is some(animal)
    and (animal.sample.label == label or any tube in animal.earlier_samples { tube.label == label })
}

pub spec fn is_registered(state: State, tube: Tube) -> Bool {
  any key: (Text, Text) {
    animal_at(state, key) is some(animal)
      and (animal.sample == tube or animal.earlier_samples.has(tube))
  }
}

// The lab knows of just the tubes that were registered, each with its own label and volume.
pub spec fn lab_matches_herds(state: State) -> Bool {
  (every tube: Tube { is_accounted_for(state, tube) == is_registered(state, tube) })
    and every key: (Text, Text) {
      if state.animals.row(key) is some(row) { row.owner == key.0 }
    }
}

// No animal or sample is dropped, and only one that's flagged, inconclusive or rejected is followed
// by another.
pub spec fn keeps_animals(before: State, after: State) -> Bool {
  every key: (Text, Text) {
    if animal_at(before, key) is some(was) {
      animal_at(after, key) is some(now)
        and ((now.sample == was.sample and now.earlier_samples == was.earlier_samples)
          or (gave_no_answer(before, was.sample.label)
            and (was.earlier_samples + [was.sample]).is_prefix_of(now.earlier_samples)))
    }
  }
}

spec fn only_saves_for(owner: Text, before: State, after: State) -> Bool {
  every key: (Text, Text) {
    after.animals.row(key) == before.animals.row(key)
      or (key.0 == owner and after.animals.row(key)?.owner == owner)
  }
}

// ## Where a tube is

pub spec fn is_in_a_batch(state: State, label: Text) -> Bool {
  any id: Text {
    state.batches.row(id) is some(batch) and any tube in batch.tubes { tube.label == label }
  }
}

pub spec fn is_rejected_from_a_batch(state: State, label: Text) -> Bool {
  any id: Text {
    state.batches.row(id) is some(batch)
      and any position, tube in batch.tubes { tube.label == label and batch.is_rejected(position) }
  }
}

pub spec fn is_rejected_anywhere(state: State, label: Text) -> Bool {
  state.rejected.row(label) is not none or is_rejected_from_a_batch(state, label)
}

pub spec fn is_in_job(batch: Batch, job: Job, label: Text) -> Bool {
  any position, tube in batch.tubes { tube.label == label and verdicts.includes(job, position) }
}

pub spec fn is_in_lab(state: State, tube: Tube) -> Bool {
  (any id: Text { state.waiting.row(id) == tube }) or any id: Text {
    state.batches.row(id) is some(batch) and batch.tubes.has(tube)
  }
}

// The tube is in the lab, unless it has too little for an individual test.
pub spec fn has_arrived(state: State, tube: Tube) -> Bool {
  state.expected.row(tube.label) is none
    and state.settings?.assay is some(assay)
    and if (tube.measured_ul else tube.volume_ul) >= assay.individual_draw_ul {
      is_in_lab(state, tube)
    } else {
      state.rejected.row(tube.label) == Rejected {
        volume_ul: tube.volume_ul,
        measured_ul: tube.measured_ul,
        reason: :too_little,
      }
    }
}

// `sample` is a tube as it was registered, which the lab may have measured since.
pub spec fn is_accounted_for(state: State, sample: Tube) -> Bool {
  sample.measured_ul is none
    and (state.expected.row(sample.label)?.volume_ul == sample.volume_ul
      or state.rejected.row(sample.label)?.volume_ul == sample.volume_ul
      or any tube: Tube {
        is_in_lab(state, tube) and tube.label == sample.label and tube.volume_ul == sample.volume_ul
      })
}

// No label is in two of those places, or waits twice.
pub spec fn has_one_place_each(state: State) -> Bool {
  (every label: Text {
    state.expected.row(label) is none or state.rejected.row(label) is none
  })
    and (every id: Text {
      if state.waiting.row(id) is some(tube) {
        is_neither_expected_nor_rejected(state, tube.label)
          and not is_in_a_batch(state, tube.label)
          and every other: Text { other == id or state.waiting.row(other)?.label != tube.label }
      }
    })
    and every id: Text {
      if state.batches.row(id) is some(batch) {
        every tube in batch.tubes { is_neither_expected_nor_rejected(state, tube.label) }
      }
    }
}

pub spec fn is_nowhere(state: State, label: Text) -> Bool {
  is_neither_expected_nor_rejected(state, label)
    and not is_in_a_batch(state, label)
    and every id: Text { state.waiting.row(id)?.label != label }
}

spec fn is_neither_expected_nor_rejected(state: State, label: Text) -> Bool {
  state.expected.row(label) is none and state.rejected.row(label) is none
}

spec fn keeps_expected(before: State, after: State) -> Bool {
  every label: Text {
    if before.expected.row(label) is some(was) { after.expected.row(label) == was }
  }
}

spec fn keeps_tubes(before: State, after: State) -> Bool {
  every tube: Tube {
    if is_in_lab(before, tube) { is_in_lab(after, tube) }
  }
}

pub spec fn has_same_tubes(before: State, after: State) -> Bool {
  every tube: Tube { is_in_lab(after, tube) == is_in_lab(before, tube) }
}

spec fn accounts_for_same(before: State, after: State) -> Bool {
  every sample: Tube {
    is_accounted_for(after, sample) == is_accounted_for(before, sample)
  }
}

// Once a tube is in the lab, it keeps its measured volume, or its lack of one.
pub spec fn keeps_volumes(before: State, after: State) -> Bool {
  every tube: Tube {
    if is_in_lab(before, tube) {
      is_in_lab(after, tube) or after.rejected.row(tube.label)?.tube(tube.label) == tube
    }
  }
}

// ## Pooling, and testing alone

pub spec fn can_pool_waiting(state: State) -> Bool {
  state.waiting.size() <= (state.settings?.assay.dilution_limit else 0)
    and has_enough_to_pool(state)
}

pub spec fn has_enough_to_pool(state: State) -> Bool {
  every id: Text {
    if state.waiting.row(id) is some(tube) {
      state.settings?.assay is some(assay)
        and tube.usable_ul() >= assay.pooled_draw_ul + assay.individual_draw_ul
    }
  }
}

pub spec fn only_adds_batches(before: State, after: State) -> Bool {
  every id: Text {
    after.batches.row(id) == before.batches.row(id)
      or (before.batches.row(id) is none
        and after.batches.row(id) is some(added)
        and after.settings?.assay == added.assay
        and added.rejections.is_empty()
        and every job in added.jobs { job.stage is :open })
  }
}

// The sample is flagged or inconclusive, or it was in a positive pool and its tube was rejected.
pub spec fn is_suspect(state: State, label: Text) -> Bool {
  any id: Text {
    state.batches.row(id) is some(batch) and any position, tube in batch.tubes {
      tube.label == label
        and (verdicts.verdict(batch, position) is :flagged | :inconclusive
          or (batch.is_rejected(position) and any job in batch.jobs {
            verdicts.includes(job, position) and verdicts.is_positive(job)
          }))
    }
  }
}

// The tube has a batch to itself, is marked to get one at check-in, or was rejected before it had
// any.
pub spec fn is_kept_alone(state: State, label: Text) -> Bool {
  state.expected.row(label)?.must_be_alone == true
    or state.rejected.row(label) is not none
    or any id: Text {
      state.batches.row(id) is some(batch)
        and batch.tubes.size == 1
        and batch.tubes[0].label == label
    }
}

// An animal's new sample is kept alone if any earlier one is suspect.
pub spec fn isolates_suspects(before: State, after: State) -> Bool {
  every key: (Text, Text) {
    if animal_at(after, key) is some(now) and animal_at(before, key) != now {
      every tube in now.earlier_samples {
        if is_suspect(before, tube.label) { is_kept_alone(after, now.sample.label) }
      }
    }
  }
}

pub spec fn keeps_alone(before: State, after: State) -> Bool {
  every label: Text {
    if is_kept_alone(before, label) { is_kept_alone(after, label) }
  }
}

// ## Results

// A sample's status is the verdict on the tube that has its label. If no batch has that, it says
// where the tube is.
pub spec fn is_status_of(status: Status, state: State, label: Text) -> Bool {
  (is_in_a_batch(state, label) or status == status_outside_batches(state, label))
    and every id: Text {
      if state.batches.row(id) is some(batch) {
        every position, tube in batch.tubes {
          if tube.label == label { reports(status, verdicts.verdict(batch, position)) }
        }
      }
    }
}

spec fn status_outside_batches(state: State, label: Text) -> Status {
  if state.expected.row(label) is not none { return :expected }
  if state.rejected.row(label) is not none { :rejected } else { :waiting }
}

spec fn reports(status: Status, verdict: Verdict) -> Bool {
  (status, verdict) is (:testing, :testing)
    | (:cleared, :cleared)
    | (:carrier, :carrier)
    | (:flagged, :flagged)
    | (:inconclusive, :inconclusive)
    | (:rejected, :rejected)
}

pub spec fn gave_no_answer(state: State, label: Text) -> Bool {
  (state.rejected.row(label) is not none and not is_in_a_batch(state, label)) or any id: Text {
    state.batches.row(id) is some(batch) and any position, tube in batch.tubes {
      tube.label == label
        and verdicts.verdict(batch, position) is :flagged | :inconclusive | :rejected
    }
  }
}

// No sample has come to need replacing. Each entry of a registration goes by the state that the
// last one left, but `keeps_animals` goes by the state before them all, and this is what links the
// two.
pub spec fn spoils_no_sample(before: State, after: State) -> Bool {
  every label: Text {
    if gave_no_answer(after, label) { gave_no_answer(before, label) }
  }
}

pub spec fn keeps_results(before: State, after: State) -> Bool {
  every id: Text {
    if before.batches.row(id) is some(earlier) {
      after.batches.row(id) is some(later) and later.continues(earlier)
    }
  }
}

// ## The dilution limit

// It's the lab's, and not a batch's own.
pub spec fn limit_in_force(state: State) -> Int { state.settings?.assay.dilution_limit else 0 }

// Every change keeps this true. So did the releases that couldn't change the limit while a batch
// was unfinished.
pub spec fn batches_heed_limit(state: State) -> Bool {
  every id: Text {
    if state.batches.row(id) is some(batch) { heeds(batch, limit_in_force(state)) }
  }
}

spec fn heeds(batch: Batch, limit: Int) -> Bool {
  batch.assay.dilution_limit <= limit or every job in batch.jobs {
    if job.stage is :open | :claimed(_) { job.span.to - job.span.from <= limit }
  }
}

// Only a negative clears anyone, and none is recorded for a pool that's larger than the limit.
pub spec fn takes_no_dilute_negative(before: State, after: State) -> Bool {
  every id: Text {
    if after.batches.row(id) is some(batch) {
      every number, job in batch.jobs {
        if job.stage is :reported(:negative, _) {
          job.span.to - job.span.from <= limit_in_force(after)
            or (before.batches.row(id) is some(earlier)
              and number < earlier.jobs.size
              and earlier.jobs[number].stage == job.stage)
        }
      }
    }
  }
}

pub spec fn is_lowered(before: State, after: State, id: Text, limit: Int) -> Bool {
  match (before.batches.row(id), after.batches.row(id)) {
    (some(earlier), some(later)) => later.is_lowered_from(earlier, limit)
      or (later == earlier
        and every job in later.jobs { not job.is_unfinished() or job.span.size() <= limit })
    (none, none) => true
    else => false
  }
}

// ## What the steps of registering and checking in have in common

// Tubes may have come into the lab, but nothing has happened to those that were there.
pub spec fn only_takes_in(before: State, after: State) -> Bool {
  keeps_tubes(before, after)
    and keeps_alone(before, after)
    and only_adds_batches(before, after)
    and if has_enough_to_pool(before) { has_enough_to_pool(after) }
}

// The lab knows of the same samples as before, each still in one place.
pub spec fn only_checks_in(before: State, after: State) -> Bool {
  only_takes_in(before, after)
    and accounts_for_same(before, after)
    and if has_one_place_each(before) { has_one_place_each(after) }
}

// Any new sample is in this rancher's herd, and in one place in the lab.
pub spec fn only_registers_for(owner: Text, before: State, after: State) -> Bool {
  only_takes_in(before, after)
    and only_saves_for(owner, before, after)
    and keeps_expected(before, after)
    and spoils_no_sample(before, after)
    and if lab_matches_herds(before) {
      lab_matches_herds(after)
        and keeps_animals(before, after)
        and if has_one_place_each(before) { has_one_place_each(after) }
    }
}
