// The stored data, and the rules that every change to it has to follow.
import json
import unicode
import server/private_rows { Private }
import server/saved_state { Tx }
import server/store
import ./access { Role }
import ./batch { Batch, Job, Mishap, Stage, Tube }
import ./custody
import ./lab { Assay, Measured, Microliters, Settings }
import ./results
import ./spelling
import ./terms {
  batches_heed_limit, can_pool_waiting, has_label, has_one_place_each, isolates_suspects,
  keeps_alone, keeps_animals, keeps_results, keeps_volumes, lab_matches_herds,
  takes_no_dilute_negative,
}
import ./verdicts

// What a rancher calls an animal, such as the number on its ear tag.
pub type Tag = Text
  where not unicode.trim(it).is_empty() and it.char_count() <= 64, "must have 1 to 64 characters"

// Its samples are as they were registered, and so have no measured volume.
pub data Animal { tag: Tag, sample: Tube, earlier_samples: List<Tube> = [] }

pub data AnimalIndexes { label: store.Index<Text>, likeness: store.Index<(Text, Text)> }

pub AnimalIndexes is store.Indexes<(Text, Text), Private<Animal>> {
  fn add_keys(edit self, _key: (Text, Text), stored: Private<Animal>) {
    claim every label: Text {
      @label.has(label) == ((old self).label.has(label) or has_label(stored, label))
    }

    animal = stored.read_for_index(@label)
    @label.add_unique(animal.sample.label)
    for tube in animal.earlier_samples { @label.add_unique(tube.label) }

    // It isn't unique, since earlier releases saved animals with similar tags.
    for reading in spelling.readings(animal.tag) {
      @likeness.add((stored.owner, spelling.likeness(reading)))
    }
  }
}

// A sample whose tube the lab hasn't checked in yet. `order` is an id that sorts by registration.
pub data Expected {
  volume_ul: Microliters,
  must_be_alone: Bool,
  registered_at: Moment,
  order: Text,
}

pub fn Expected.tube(self, label: Str) -> Tube { Tube { label, volume_ul: @volume_ul } }

pub data ExpectedIndexes { order: store.Index<Text> }

pub ExpectedIndexes is store.Indexes<Text, Expected> {
  fn add_keys(edit self, _label: Text, expected: Expected) { @order.add(expected.order) }
}

pub type Reason = too_little | lost | damaged | cancelled
pub Reason is json.Json

pub table reason_for(mishap: Mishap) -> Reason {
  :lost    => :lost
  :damaged => :damaged
}

// A sample that was rejected before it was pooled. A batch keeps its own rejections.
pub data Rejected { volume_ul: Microliters, measured_ul: Measured?, reason: Reason }

pub fn Rejected.tube(self, label: Str) -> Tube {
  Tube { label, volume_ul: @volume_ul, measured_ul: @measured_ul }
}

pub data WaitingIndexes { label: store.Index<Text> }

pub WaitingIndexes is store.Indexes<Text, Tube> {
  fn add_keys(edit self, _id: Text, tube: Tube) { @label.add_unique(tube.label) }
}

pub data BatchIndexes {
  label: store.Index<Text>,
  is_finished: store.Index<Bool>,
  has_flag: store.Index<Bool>,
}

pub BatchIndexes is store.Indexes<Text, Batch> {
  fn add_keys(edit self, _id: Text, batch: Batch) {
    claim every label: Text {
      @label.has(label)
        == ((old self).label.has(label) or any tube in batch.tubes { tube.label == label })
    }

    claim @is_finished.has(false) == ((old self).is_finished.has(false) or not batch.is_finished())

    // No tube is ever in two batches, which would each count on all of its volume.
    for tube in batch.tubes { @label.add_unique(tube.label) }
    @is_finished.add(batch.is_finished())
    @has_flag.add(batch.jobs.any(job => verdicts.is_flagged(batch, job)))
  }
}

// A sample's tube is expected, waiting, in a batch or rejected, and one that's rejected from a
// batch stays there. Only `animals` says whose it is.
pub type State {
  pub settings: Settings? = none,

  // These are keyed by rancher and tag.
  pub animals: store.Table<(Text, Text), Private<Animal>, store.InMemory, AnimalIndexes> =
    store.Table(),

  // The ids of these two put them in order, oldest first.
  pub waiting: store.Table<Text, Tube, store.InMemory, WaitingIndexes> = store.Table(),
  pub batches: store.Table<Text, Batch, store.InMemory, BatchIndexes> = store.Table(),

  // These two are keyed by label.
  pub expected: store.Table<Text, Expected, store.InMemory, ExpectedIndexes> = store.Table(),
  pub rejected: store.Table<Text, Rejected> = store.Table(),
}

pub State is store.Tables

pub const database = saved_state.Database<State>.new()

pub State is saved_state.Stored {
  keeps_members = true

  // This runs after every change, whichever route made it. If a rule is broken, nothing is saved.
  // Each `proved require` also shows that no route can break that rule.
  fn rules(before: State, after: State, edit tx: Tx) {
    // A new table won't compile until it's listed here.
    State { settings, animals, waiting, batches, expected, rejected } = after
    role = access.role_at(tx.role)

    set_by_vet = settings == before.settings or role == :veterinarian
    kept_set_by_vet = tx.keeps_rule("only the veterinarian changes the settings", set_by_vet)
    proved require kept_set_by_vet

    only_own_animals = animals.all_changes(before.animals, ((rancher, _), _, animal) => {
      role == :rancher and rancher == tx.user_id and animal?.owner == rancher
    })

    kept_only_own_animals =
      tx.keeps_rule("only its rancher saves an animal, and nobody removes one", only_own_animals)
    proved require kept_only_own_animals

    samples_kept = animals.all_changes(before.animals, ((_, tag_key), old_row, new_row) => {
      custody.own_animal(tx, new_row) is some(animal)
        and tag_key == unicode.name_key(animal.tag)
        and custody.keeps_samples(before, custody.own_animal(tx, old_row), animal)
    })

    tx.guard_rule(
      "an animal keeps its tag and samples, and only gets one that it needs",
      samples_kept,
    )

    tags_usable = animals.all_changes(before.animals, (_, old_row, new_row) => {
      custody.own_animal(tx, new_row) is some(animal)
        and (custody.own_animal(tx, old_row)?.tag == animal.tag or spelling.can_look_up(animal.tag))
    })

    tx.guard_rule("a new tag can be looked up", tags_usable)

    tags_distinct = animals.all_changes(before.animals, ((rancher, _), old_row, new_row) => {
      if old_row is not none { return true }
      custody.own_animal(tx, new_row) is some(animal)
        and animals.count_by(it => it.likeness, (rancher, spelling.likeness(animal.tag))) == 1
    })

    tx.guard_rule("a new animal's tag isn't similar to another in its herd", tags_distinct)

    reaches_lab = animals.all_changes(before.animals, (_, _, new_row) => {
      custody.own_animal(tx, new_row) is some(animal)
        and if settings?.check_in == true {
          custody.is_expected(after, animal.sample)
        } else {
          custody.is_waiting(after, animal.sample) or custody.is_batched(after, animal.sample)
        }
    })

    tx.guard_rule(
      "a new sample is expected, or without check-in is waiting or in a batch",
      reaches_lab,
    )

    none_forgotten = expected.all_changes(before.expected, (label, old_row, new_row) => {
      old_row is not some(was)
        or (new_row is none and results.standing_of(after, label)?.tube.volume_ul == was.volume_ul)
    })

    tx.guard_rule("a tube stays expected until it's checked in or rejected", none_forgotten)

    checked_in_by_staff = expected.all_changes(before.expected, (label, old_row, _) => {
      old_row is none
        or role is :technician | :veterinarian
        or rejected.get(label)?.reason == :cancelled
    })

    kept_checked_in_by_staff = tx.keeps_rule("only staff check a tube in", checked_in_by_staff)
    proved require kept_checked_in_by_staff

    none_lost = waiting.all_old_rows(before.waiting, tube => {
      custody.is_batched(after, tube) or custody.is_rejected(after, tube)
    })

    tx.guard_rule("a tube only stops waiting when it's in a batch or rejected", none_lost)

    rejections_final = rejected.all_old_rows(before.rejected, _ => false)
    kept_rejections_final = tx.keeps_rule("a rejection is final", rejections_final)
    proved require kept_rejections_final

    rightly_rejected = rejected.all_changes(before.rejected, (label, _, new_row) => {
      new_row is some(row) and may_reject(before, row.tube(label), row.reason, role)
    })

    tx.guard_rule(
      "a tube is only put with the rejected ones before it's pooled, by someone who may",
      rightly_rejected,
    )

    cancelled_by_owner = rejected.all_changes(before.rejected, (label, _, new_row) => {
      new_row?.reason != :cancelled or custody.owner_of(before, label) == tx.user_id
    })

    kept_cancelled_by_owner = tx.keeps_rule("only its rancher cancels a sample", cancelled_by_owner)
    proved require kept_cancelled_by_owner

    as_registered = waiting.all_changes(before.waiting, (_, _, new_row) => {
      new_row is not some(tube) or custody.is_incoming(before, after, tx, tube)
    })
      and batches.all_new_values(
        before.batches,
        batch => batch.tubes,
        tubes => {
          tubes.all(
            tube => custody.is_waiting(before, tube) or custody.is_incoming(before, after, tx, tube)
          )
        },
      )
      and expected.all_changes(before.expected, (label, _, new_row) => {
        new_row is not some(row) or custody.is_own_sample(after, tx, row.tube(label))
      })

    tx.guard_rule("a tube has the label and the volume that were registered", as_registered)

    in_one_place = waiting.all_new_values(
      before.waiting,
      tube => tube.label,
      label => custody.place_count(after, label) == 1,
    )
      and batches.all_new_values(
        before.batches,
        batch => batch.tubes,
        tubes => {
          tubes.all(tube => custody.place_count(after, tube.label) == 1)
        },
      )
      and expected.all_changes(before.expected, (label, _, _) => {
        custody.place_count(after, label) == 1
      })
      and rejected.all_changes(before.rejected, (label, _, _) => {
        custody.place_count(after, label) == 1
      })

    tx.guard_rule("a tube is in just one place", in_one_place)

    tx.guard_rule("the waiting tubes would fit in one pool", custody.waiting_fits_one_pool(after))

    labs_assay = batches.all_changes(before.batches, (_, old_batch, new_batch) => {
      match (old_batch?.assay, new_batch?.assay) {
        (_, none) => true
        (none, some(assay)) => settings?.assay == assay
        (some(was), some(now)) => now == was or is_corrected(was, now, settings)
      }
    })

    kept_labs_assay = tx.keeps_rule("a batch follows the lab's assay", labs_assay)
    proved require kept_labs_assay

    rightly_given_up = batches.all_changes(before.batches, (_, old_batch, new_batch) => {
      match (old_batch, new_batch) {
        (some(earlier), some(later)) => may_reject_pooled(earlier, later, role)
        (none, some(added)) => added.rejections.is_empty()
        (_, none) => true
      }
    })

    kept_rightly_given_up = tx.keeps_rule(
      "only staff reject a pooled tube, while its job is open, and that's final",
      rightly_given_up,
    )
    proved require kept_rightly_given_up

    only_in_order = batches.all_changes(before.batches, (_, old_batch, new_batch) => {
      match (old_batch, new_batch) {
        (some(earlier), some(later)) => is_next_state(earlier, later, tx.user_id, role)
        (none, some(added)) => added.jobs.all(job => job.stage is :open)
        (_, none) => false
      }
    })

    kept_only_in_order =
      tx.keeps_rule("a job is claimed, then reported by its holder, and then kept", only_in_order)
    proved require kept_only_in_order

    // Tests that break a rule on purpose skip this, and package.stet doesn't let a route.
    if not tx.skips_proof {
      proved require keeps_results(before, after)
      proved require if lab_matches_herds(before) { lab_matches_herds(after) }
      proved require if lab_matches_herds(before) { keeps_animals(before, after) }
      proved require if lab_matches_herds(before) and has_one_place_each(before) {
        has_one_place_each(after)
      }

      proved require isolates_suspects(before, after)
      proved require keeps_alone(before, after)
      proved require keeps_volumes(before, after)
      proved require if can_pool_waiting(before) { can_pool_waiting(after) }
      proved require if batches_heed_limit(before) { batches_heed_limit(after) }
      proved require if batches_heed_limit(before) { takes_no_dilute_negative(before, after) }
    }

    herd_size = animals.count_under(tx.user_id)
    tx.guard_rule(
      "a rancher has at most 100,000 animals",
      herd_size <= 100_000,
      message: "You have too many animals.",
    )
  }
}

fn may_reject(before: State, tube: Tube, reason: Reason, role: Role) -> Bool {
  match (role, reason) {
    (:technician | :veterinarian, :lost | :damaged) =>
      custody.is_expected(before, tube) or custody.is_waiting(before, tube)
    (:technician | :veterinarian, :too_little) => custody.is_expected(before, tube.as_registered())
      and before.settings?.assay is some(assay)
      and tube.usable_ul() < assay.individual_draw_ul
    (:rancher, :cancelled) => custody.is_expected(before, tube)
    else => false
  }
}

fn may_reject_pooled(earlier: Batch, later: Batch, role: Role) -> Bool {
  known = earlier.rejections.size
  if later.rejections.first_items(known) != earlier.rejections { return false }
  later.rejections[known..].all(rejection => {
    role is :technician | :veterinarian
      and earlier.jobs.any(job => job.stage is :open and job.span.has(rejection.position))
  })
}

// Once tubes are pooled, all that can change is the dilution limit, which can fall to the lab's.
fn is_corrected(was: Assay, now: Assay, settings: Settings?) -> Bool {
  now.has_same_draws(was)
    and now.dilution_limit < was.dilution_limit
    and settings?.assay.dilution_limit == now.dilution_limit
}

fn is_next_state(earlier: Batch, later: Batch, user_id: Str, role: Role) -> Bool {
  if later.tubes != earlier.tubes { return false }
  if later.jobs.size < earlier.jobs.size { return false }
  for number, job in earlier.jobs {
    now = later.jobs[number]
    if now.span != job.span { return false }
    if now.stage == job.stage or is_withdrawn_by_rejection(job, now, later) { continue }
    if not may_move(job.stage, now.stage, user_id, role) { return false }
    fits = now.span.size() <= later.assay.dilution_limit
    if now.stage is :withdrawn and fits { return false }
    if now.stage is :reported(:negative, _) and not fits { return false }
  }

  later.jobs[earlier.jobs.size..].all(job => job.stage is :open)
}

fn is_withdrawn_by_rejection(was: Job, now: Job, batch: Batch) -> Bool {
  was.stage is :open
    and now.stage is :withdrawn
    and batch.rejections.any(rejection => now.span.has(rejection.position))
}

fn may_move(from: Stage, to: Stage, user_id: Str, role: Role) -> Bool {
  match (role, from, to) {
    (:technician, :open, :claimed(held)) => held.by == user_id
    (:technician, :claimed(held), :open | :reported(_, _) | :withdrawn) => held.by == user_id
    (:veterinarian, :claimed(_), :reported(:unclear, _)) => true
    (:veterinarian, :open, :withdrawn) => true
    else => false
  }
}
