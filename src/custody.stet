// The checks by which `State.rules` follows a tube from its animal to a batch.
import server/private_rows { Private }
import server/saved_state { Tx }
import ./access
import ./batch { Tube }
import ./results
import ./state { Animal, State }
import ./terms { can_pool_waiting }

// The rules read as the change's rancher does, so this is none for anyone else's row.
pub fn own_animal(tx: Tx, row: Private<Animal>?) -> Animal? {
  rancher = access.rancher_of_change(tx) catch _ { return none }
  rancher.read(try row)
}

pub fn owner_of(state: State, label: Str) -> Text? {
  (_, row) = try state.animals.find(it => it.label, label)
  row.owner
}

// A new sample takes the place of the last, so it mustn't hide a result or a test that's under way.
pub fn keeps_samples(before: State, known: Animal?, animal: Animal) -> Bool {
  was = known else return animal.earlier_samples.is_empty()
  if animal.sample == was.sample { return animal.earlier_samples == was.earlier_samples }

  animal.earlier_samples == was.earlier_samples + [was.sample]
    and results.status_of(before, was.sample) is :flagged | :inconclusive | :rejected
}

// These compare the whole tube, and so its volumes too.
pub fn is_own_sample(state: State, tx: Tx, tube: Tube) -> Bool {
  state.animals.find(it => it.label, tube.label) is some((_, row))
    and own_animal(tx, row)?.sample == tube
}

pub fn is_expected(state: State, tube: Tube) -> Bool {
  state.expected.get(tube.label)?.tube(tube.label) == tube
}

pub fn is_waiting(state: State, tube: Tube) -> Bool {
  state.waiting.find(it => it.label, tube.label) is some((_, found)) and found == tube
}

pub fn is_batched(state: State, tube: Tube) -> Bool {
  state.batches.find(it => it.label, tube.label) is some((_, batch)) and batch.tubes.has(tube)
}

pub fn is_rejected(state: State, tube: Tube) -> Bool {
  state.rejected.get(tube.label)?.tube(tube.label) == tube
}

pub fn place_count(state: State, label: Str) -> Int {
  state.waiting.count_by(it => it.label, label)
    + state.batches.count_by(it => it.label, label)
    + (if state.expected.has(label) { 1 } else { 0 })
    + (if state.rejected.has(label) { 1 } else { 0 })
}

// The change has either checked the tube in or registered it.
pub fn is_incoming(before: State, after: State, tx: Tx, tube: Tube) -> Bool {
  is_expected(before, tube.as_registered()) or is_own_sample(after, tx, tube)
}

// Otherwise the waiting tubes couldn't be pooled, and would hold up all that came after them.
pub fn waiting_fits_one_pool(state: State) -> Bool {
  claim result == can_pool_waiting(state)

  assay = state.settings?.assay else return state.waiting.size() == 0
  state.waiting.size() <= assay.dilution_limit
    and state.waiting.all()
      .values()
      .all(tube => tube.usable_ul() >= assay.pooled_draw_ul + assay.individual_draw_ul)
}
