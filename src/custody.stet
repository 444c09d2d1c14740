// How `State.rules` follows a tube from its animal to a batch, both as the server runs and in
// proofs.
import server/private_rows { Private }
import server/saved_state { Tx }
import ./access
import ./batch { Tube }
import ./results
import ./state { Animal, State }

// The rules read as the change's rancher does, so this is none for anyone else's row.
pub fn own_animal(tx: Tx, row: Private<Animal>?) -> Animal? {
  rancher = access.rancher_of_change(tx) catch _ { return none }
  rancher.read(try row)
}

// A new sample takes the place of the last, so it mustn't hide a result or a test that's under way.
pub fn keeps_samples(before: State, known: Animal?, animal: Animal) -> Bool {
  was = known else return animal.earlier_samples.is_empty()
  if animal.sample == was.sample { return animal.earlier_samples == was.earlier_samples }

  animal.earlier_samples == was.earlier_samples + [was.sample]
    and results.status_of(before, was.sample) is :flagged | :inconclusive
}

// These three compare the whole tube, and so its volume too.
pub fn is_own_sample(state: State, tx: Tx, tube: Tube) -> Bool {
  state.animals.find(it => it.label, tube.label) is some((_, row))
    and own_animal(tx, row)?.sample == tube
}

pub fn is_waiting(state: State, tube: Tube) -> Bool {
  state.waiting.find(it => it.label, tube.label) is some((_, found)) and found == tube
}

pub fn is_batched(state: State, tube: Tube) -> Bool {
  state.batches.find(it => it.label, tube.label) is some((_, batch)) and batch.tubes.has(tube)
}

// ## What's proved of every change

// The lab has just the tubes that were registered, each with its own label and volume.
pub spec fn is_in_order(state: State) -> Bool {
  (every tube: Tube { is_in_lab(state, tube) == is_registered(state, tube) })
    and every key: (Text, Text) {
      if state.animals.row(key) is some(row) { row.owner == key.0 }
    }
}

pub proof fn a_new_server_is_in_order() { claim is_in_order(State {}) }

pub spec fn is_in_lab(state: State, tube: Tube) -> Bool {
  (any id: Text { state.waiting.row(id) == tube }) or any id: Text {
    state.batches.row(id) is some(batch) and batch.tubes.has(tube)
  }
}

pub spec fn is_registered(state: State, tube: Tube) -> Bool {
  any key: (Text, Text) {
    animal_at(state, key) is some(animal)
      and (animal.sample == tube or animal.earlier_samples.has(tube))
  }
}

pub spec fn animal_at(state: State, key: (Text, Text)) -> Animal? {
  row = try state.animals.row(key)
  row.read(private_rows.read_as(row.owner))
}
