// The rules on animals, their tags and their herds.
part of state

fn rules_on_animals(before: State, after: State, role: Role, edit tx: Tx) {
  kept_own = tx.keeps_rule(
    "only its rancher saves an animal, and nobody removes one",
    saves_own_animals(before, after, tx.user_id, role),
  )
  proved require kept_own

  tx.guard_rule(
    "an animal keeps its tag and samples, and only gets one that it needs",
    keeps_tags_and_samples(before, after, tx),
  )

  tx.guard_rule("a new tag can be looked up", has_usable_tags(before, after, tx))

  tx.guard_rule(
    "a new animal's tag isn't similar to another in its herd",
    has_distinct_tags(before, after, tx),
  )

  tx.guard_rule(
    "a rancher has at most 100,000 animals",
    after.animals.count_under(tx.user_id) <= 100_000,
    message: "You have too many animals.",
  )

  if not tx.skips_proof {
    proved require if lab_matches_herds(before) { keeps_animals(before, after) }
    proved require isolates_suspects(before, after)
    proved require keeps_alone(before, after)
  }
}

fn saves_own_animals(before: State, after: State, user_id: Str, role: Role) -> Bool {
  after.animals.all_changes(before.animals, ((rancher, _), _, animal) => {
    role == :rancher and rancher == user_id and animal?.owner == rancher
  })
}

fn keeps_tags_and_samples(before: State, after: State, tx: Tx) -> Bool {
  after.animals.all_changes(before.animals, ((_, tag_key), old_row, new_row) => {
    own_animal(tx, new_row) is some(animal)
      and tag_key == unicode.name_key(animal.tag)
      and keeps_samples(before, own_animal(tx, old_row), animal)
  })
}

// A new sample takes the place of the last, so it mustn't hide a result or a test that's under way.
fn keeps_samples(before: State, known: Animal?, animal: Animal) -> Bool {
  was = known else return animal.earlier_samples.is_empty()
  if animal.sample == was.sample { return animal.earlier_samples == was.earlier_samples }

  animal.earlier_samples == was.earlier_samples + [was.sample]
    and results.status_of(before, was.sample) is :flagged | :inconclusive | :rejected
}

fn has_usable_tags(before: State, after: State, tx: Tx) -> Bool {
  after.animals.all_changes(before.animals, (_, old_row, new_row) => {
    own_animal(tx, new_row) is some(animal)
      and (own_animal(tx, old_row)?.tag == animal.tag or spelling.can_look_up(animal.tag))
  })
}

fn has_distinct_tags(before: State, after: State, tx: Tx) -> Bool {
  after.animals.all_changes(before.animals, ((rancher, _), old_row, new_row) => {
    if old_row is not none { return true }
    own_animal(tx, new_row) is some(animal)
      and after.animals.count_by(it => it.likeness, (rancher, spelling.likeness(animal.tag))) == 1
  })
}

// The rules read as the change's rancher does, so this is none for anyone else's row.
fn own_animal(tx: Tx, row: Private<Animal>?) -> Animal? {
  rancher = access.rancher_of_change(tx) catch _ { return none }
  rancher.read(try row)
}
