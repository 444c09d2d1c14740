// How `State.rules` follows a tube from its animal to a batch, both as the server runs and in
// proofs.
import server/private_rows { Private }
import server/saved_state { Tx }
import ./access
import ./batch { Tube }
import ./results { Status }
import ./state { Animal, State }
import ./verdicts

// The rules read as the change's rancher does, so this is none for anyone else's row.
pub fn own_animal(tx: Tx, row: Private<Animal>?) -> Animal? {
  rancher = access.rancher_of_change(tx) catch _ { return none }
  rancher.read(try row)
}

pub fn owner_of(state: State, label: Str) -> Text? {
  (_, row) = try state.animals.find(it => it.label, label)
  row.owner
}

// A new sample takes the place of the last, so it mustn't hide a result or a test that's under way.
pub fn keeps_samples(before: State, known: Animal?, animal: Animal) -> Bool {
  was = known else return animal.earlier_samples.is_empty()
  if animal.sample == was.sample { return animal.earlier_samples == was.earlier_samples }

  animal.earlier_samples == was.earlier_samples + [was.sample]
    and results.status_of(before, was.sample) is :flagged | :inconclusive | :rejected
}

// These compare the whole tube, and so its volumes too.
pub fn is_own_sample(state: State, tx: Tx, tube: Tube) -> Bool {
  state.animals.find(it => it.label, tube.label) is some((_, row))
    and own_animal(tx, row)?.sample == tube
}

pub fn is_expected(state: State, tube: Tube) -> Bool {
  state.expected.get(tube.label)?.tube(tube.label) == tube
}

pub fn is_waiting(state: State, tube: Tube) -> Bool {
  state.waiting.find(it => it.label, tube.label) is some((_, found)) and found == tube
}

pub fn is_batched(state: State, tube: Tube) -> Bool {
  state.batches.find(it => it.label, tube.label) is some((_, batch)) and batch.tubes.has(tube)
}

pub fn is_rejected(state: State, tube: Tube) -> Bool {
  state.rejected.get(tube.label)?.tube(tube.label) == tube
}

pub fn place_count(state: State, label: Str) -> Int {
  state.waiting.count_by(it => it.label, label)
    + state.batches.count_by(it => it.label, label)
    + (if state.expected.has(label) { 1 } else { 0 })
    + (if state.rejected.has(label) { 1 } else { 0 })
}

// The change has either checked the tube in or registered it.
pub fn is_incoming(before: State, after: State, tx: Tx, tube: Tube) -> Bool {
  is_expected(before, tube.as_registered()) or is_own_sample(after, tx, tube)
}

// Otherwise the waiting tubes couldn't be pooled, and would hold up all that came after them.
pub fn waiting_fits_one_pool(state: State) -> Bool {
  claim result == can_pool_waiting(state)

  assay = state.settings?.assay else return state.waiting.size() == 0
  state.waiting.size() <= assay.dilution_limit
    and state.waiting.all()
      .values()
      .all(tube => tube.usable_ul() >= assay.pooled_draw_ul + assay.individual_draw_ul)
}

// ## What's proved of every change

// The lab knows of just the tubes that were registered, each with its own label and volume.
pub spec fn is_in_order(state: State) -> Bool {
  (every tube: Tube { is_accounted_for(state, tube) == is_registered(state, tube) })
    and every key: (Text, Text) {
      if state.animals.row(key) is some(row) { row.owner == key.0 }
    }
}

pub spec fn can_pool_waiting(state: State) -> Bool {
  state.waiting.size() <= (state.settings?.assay.dilution_limit else 0)
    and has_enough_to_pool(state)
}

pub spec fn has_enough_to_pool(state: State) -> Bool {
  every id: Text {
    if state.waiting.row(id) is some(tube) {
      state.settings?.assay is some(assay)
        and tube.usable_ul() >= assay.pooled_draw_ul + assay.individual_draw_ul
    }
  }
}

pub proof fn a_new_server_is_in_order() {
  claim is_in_order(State {}) and can_pool_waiting(State {})
}

// Once a tube is in the lab, it keeps its measured volume, or its lack of one.
pub spec fn keeps_volumes(before: State, after: State) -> Bool {
  every tube: Tube {
    if is_in_lab(before, tube) {
      is_in_lab(after, tube) or after.rejected.row(tube.label)?.tube(tube.label) == tube
    }
  }
}

// No animal or sample is dropped, and only one that's flagged, inconclusive or rejected is followed
// by another.
pub spec fn keeps_animals(before: State, after: State) -> Bool {
  every key: (Text, Text) {
    if animal_at(before, key) is some(was) {
      animal_at(after, key) is some(now)
        and ((now.sample == was.sample and now.earlier_samples == was.earlier_samples)
          or (gave_no_answer(before, was.sample.label)
            and (was.earlier_samples + [was.sample]).is_prefix_of(now.earlier_samples)))
    }
  }
}

pub spec fn gave_no_answer(state: State, label: Text) -> Bool {
  (state.rejected.row(label) is not none and not results.is_in_a_batch(state, label))
    or any id: Text {
      state.batches.row(id) is some(batch) and any position, tube in batch.tubes {
        tube.label == label
          and verdicts.verdict(batch, position) is :flagged | :inconclusive | :rejected
      }
    }
}

// Once an animal is cleared or named a carrier, no change can show its rancher anything else.
pub proof fn an_answer_is_final(
  before: State,
  after: State,
  key: (Text, Text),
  given: Status,
  now: Status,
) {
  require keeps_animals(before, after) and results.keeps_results(before, after)
  require animal_at(before, key) is some(was)
    and results.is_status_of(given, before, was.sample.label)
  require given is :cleared | :carrier
  claim animal_at(after, key) is some(animal)
    and if results.is_status_of(now, after, animal.sample.label) { now == given }

  if animal_at(before, key) is some(was) and results.is_status_of(now, after, was.sample.label) {
    results.a_result_is_final(given, before, now, after, was.sample.label)
  }
}

// `sample` is a tube as it was registered, which the lab may have measured since.
pub spec fn is_accounted_for(state: State, sample: Tube) -> Bool {
  sample.measured_ul is none
    and (state.expected.row(sample.label)?.volume_ul == sample.volume_ul
      or state.rejected.row(sample.label)?.volume_ul == sample.volume_ul
      or any tube: Tube {
        is_in_lab(state, tube) and tube.label == sample.label and tube.volume_ul == sample.volume_ul
      })
}

pub spec fn is_in_lab(state: State, tube: Tube) -> Bool {
  (any id: Text { state.waiting.row(id) == tube }) or any id: Text {
    state.batches.row(id) is some(batch) and batch.tubes.has(tube)
  }
}

// The tube has a batch to itself, is marked to get one at check-in, or was rejected before it had
// any.
pub spec fn is_kept_alone(state: State, label: Text) -> Bool {
  state.expected.row(label)?.must_be_alone == true
    or state.rejected.row(label) is not none
    or any id: Text {
      state.batches.row(id) is some(batch)
        and batch.tubes.size == 1
        and batch.tubes[0].label == label
    }
}

// An animal's new sample is kept alone if any earlier one is suspect.
pub spec fn isolates_suspects(before: State, after: State) -> Bool {
  every key: (Text, Text) {
    if animal_at(after, key) is some(now) and animal_at(before, key) != now {
      every tube in now.earlier_samples {
        if results.is_suspect(before, tube.label) { is_kept_alone(after, now.sample.label) }
      }
    }
  }
}

pub spec fn keeps_alone(before: State, after: State) -> Bool {
  every label: Text {
    if is_kept_alone(before, label) { is_kept_alone(after, label) }
  }
}

pub spec fn is_registered(state: State, tube: Tube) -> Bool {
  any key: (Text, Text) {
    animal_at(state, key) is some(animal)
      and (animal.sample == tube or animal.earlier_samples.has(tube))
  }
}

pub spec fn has_label(row: Private<Animal>, label: Text) -> Bool {
  row.read(private_rows.read_as(row.owner)) is some(animal)
    and (animal.sample.label == label or any tube in animal.earlier_samples { tube.label == label })
}

pub spec fn animal_at(state: State, key: (Text, Text)) -> Animal? {
  row = try state.animals.row(key)
  row.read(private_rows.read_as(row.owner))
}
