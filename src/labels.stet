// The labels on tubes, which are all that the lab knows a sample by.
import ./batch { Batch }
import ./guarantees
import ./state { State }
import ./terms { is_nowhere, lab_matches_herds }

// Labels are written by hand, so they have no I, L, O or U.
const characters = "0123456789ABCDEFGHJKMNPQRSTVWXYZ"

// Returns the label that was meant by what someone wrote or read.
pub fn read(written: Str) -> Text {
  written.upper_ascii().replace("O", "0").replace("I", "1").replace("L", "1")
}

expect read("oO0iIlL1az") == "00011111AZ"
expect read(characters) == characters

// It's random so that no label is given out again after a restore from a backup.
pub fn make(state: State) -> Text {
  claim if lab_matches_herds(state) { is_nowhere(state, result) }

  loop {
    var label = ""
    for _ in 0..10 { label.push(characters[Random.below(32)]) }
    if state.animals.count_by(it => it.label, label) == 0 {
      prove if lab_matches_herds(state) { is_nowhere(state, label) } by {
        guarantees.an_unused_label_is_nowhere(state, label)
      }

      return label
    }
  }
}

// Where a pooled tube is. `batch` is a copy of the stored one.
pub data Place { batch_id: Text, batch: Batch, position: Size }

pub fn find_in_batch(state: State, label: Str) -> Place? {
  (batch_id, batch) = try state.batches.find(it => it.label, label)
  position = batch.tubes.find_where(tube => tube.label == label)
    else panic("the index found the batch by this label")

  Place { batch_id, batch, position }
}
