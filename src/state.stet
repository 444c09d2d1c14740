// The stored data. src/rules.stet says how it may change.
part rules, rules/animals, rules/tubes, rules/jobs

import error
import json
import unicode
import server/private_rows { Private }
import server/saved_state { Tx }
import server/store
import ./access { Role }
import ./batch { Batch, Job, Mishap, Stage, Tube }
import ./lab { Assay, Measured, Microliters, Settings }
import ./results
import ./spelling
import ./terms {
  batches_heed_limit, can_pool_waiting, has_label, has_one_place_each, isolates_suspects,
  keeps_alone, keeps_animals, keeps_results, keeps_volumes, lab_matches_herds,
  takes_no_dilute_negative,
}
import ./verdicts

// What a rancher calls an animal, such as the number on its ear tag.
pub type Tag = Text
  where not unicode.trim(it).is_empty() and it.char_count() <= 64, "must have 1 to 64 characters"

// Its samples are as they were registered, and so have no measured volume.
pub data Animal { tag: Tag, sample: Tube, earlier_samples: List<Tube> = [] }

pub data AnimalIndexes { label: store.Index<Text>, likeness: store.Index<(Text, Text)> }

pub AnimalIndexes is store.Indexes<(Text, Text), Private<Animal>> {
  fn add_keys(edit self, _key: (Text, Text), stored: Private<Animal>) {
    claim every label: Text {
      @label.has(label) == ((old self).label.has(label) or has_label(stored, label))
    }

    animal = stored.read_for_index(@label)
    @label.add_unique(animal.sample.label)
    for tube in animal.earlier_samples { @label.add_unique(tube.label) }

    // It isn't unique, since earlier releases saved animals with similar tags.
    for reading in spelling.readings(animal.tag) {
      @likeness.add((stored.owner, spelling.likeness(reading)))
    }
  }
}

// A sample whose tube the lab hasn't checked in yet. `order` is an id that sorts by registration.
pub data Expected {
  volume_ul: Microliters,
  must_be_alone: Bool,
  registered_at: Moment,
  order: Text,
}

pub fn Expected.tube(self, label: Str) -> Tube { Tube { label, volume_ul: @volume_ul } }

pub data ExpectedIndexes { order: store.Index<Text> }

pub ExpectedIndexes is store.Indexes<Text, Expected> {
  fn add_keys(edit self, _label: Text, expected: Expected) { @order.add(expected.order) }
}

pub type Reason = too_little | lost | damaged | cancelled
pub Reason is json.Json

pub table reason_for(mishap: Mishap) -> Reason {
  :lost    => :lost
  :damaged => :damaged
}

// A sample that was rejected before it was pooled. A batch keeps its own rejections.
pub data Rejected { volume_ul: Microliters, measured_ul: Measured?, reason: Reason }

pub fn Rejected.tube(self, label: Str) -> Tube {
  Tube { label, volume_ul: @volume_ul, measured_ul: @measured_ul }
}

pub data WaitingIndexes { label: store.Index<Text> }

pub WaitingIndexes is store.Indexes<Text, Tube> {
  fn add_keys(edit self, _id: Text, tube: Tube) { @label.add_unique(tube.label) }
}

pub data BatchIndexes {
  label: store.Index<Text>,
  is_finished: store.Index<Bool>,
  has_flag: store.Index<Bool>,
}

pub BatchIndexes is store.Indexes<Text, Batch> {
  fn add_keys(edit self, _id: Text, batch: Batch) {
    claim every label: Text {
      @label.has(label)
        == ((old self).label.has(label) or any tube in batch.tubes { tube.label == label })
    }

    claim @is_finished.has(false) == ((old self).is_finished.has(false) or not batch.is_finished())

    // No tube is ever in two batches, which would each count on all of its volume.
    for tube in batch.tubes { @label.add_unique(tube.label) }
    @is_finished.add(batch.is_finished())
    @has_flag.add(batch.jobs.any(job => verdicts.is_flagged(batch, job)))
  }
}

// A sample's tube is expected, waiting, in a batch or rejected, and one that's rejected from a
// batch stays there. Only `animals` says whose it is.
pub type State {
  pub settings: Settings? = none,

  // These are keyed by rancher and tag.
  pub animals: store.Table<(Text, Text), Private<Animal>, store.InMemory, AnimalIndexes> =
    store.Table(),

  // The ids of these two put them in order, oldest first.
  pub waiting: store.Table<Text, Tube, store.InMemory, WaitingIndexes> = store.Table(),
  pub batches: store.Table<Text, Batch, store.InMemory, BatchIndexes> = store.Table(),

  // These two are keyed by label.
  pub expected: store.Table<Text, Expected, store.InMemory, ExpectedIndexes> = store.Table(),
  pub rejected: store.Table<Text, Rejected> = store.Table(),
}

pub State is store.Tables

pub fn State.require_settings(self) -> Settings {
  @settings
    else fail error.conflict("the veterinarian hasn't set up the lab yet", code: "not_set_up")
}

pub const database = saved_state.Database<State>.new()
