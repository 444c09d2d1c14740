// The rules on where a tube is, from its registration until it's in a batch or rejected.
part of state

fn rules_on_tubes(before: State, after: State, role: Role, edit tx: Tx) {
  tx.guard_rule(
    "a new sample is expected, or without check-in is waiting or in a batch",
    places_new_samples(before, after, tx),
  )

  tx.guard_rule(
    "a tube stays expected until it's checked in or rejected",
    loses_no_expected_tube(before, after),
  )

  kept_by_staff =
    tx.keeps_rule("only staff check a tube in", checks_in_as_staff(before, after, role))
  proved require kept_by_staff

  tx.guard_rule(
    "a tube only stops waiting when it's in a batch or rejected",
    loses_no_waiting_tube(before, after),
  )

  kept_final =
    tx.keeps_rule("a rejection is final", after.rejected.all_old_rows(before.rejected, _ => false))
  proved require kept_final

  tx.guard_rule(
    "a tube is only put with the rejected ones before it's pooled, by someone who may",
    rejects_rightly(before, after, role),
  )

  kept_by_owner = tx.keeps_rule(
    "only its rancher cancels a sample",
    cancels_own_samples(before, after, tx.user_id),
  )
  proved require kept_by_owner

  tx.guard_rule(
    "a tube has the label and the volume that were registered",
    places_tubes_as_registered(before, after, tx),
  )

  tx.guard_rule("a tube is in just one place", places_tubes_once(before, after))

  tx.guard_rule("the waiting tubes would fit in one pool", waiting_fits_one_pool(after))

  // These say much the same as the last three, but only of data that was right before the change.
  if not tx.skips_proof {
    proved require if lab_matches_herds(before) { lab_matches_herds(after) }
    proved require keeps_volumes(before, after)
    proved require if lab_matches_herds(before) and has_one_place_each(before) {
      has_one_place_each(after)
    }

    proved require if can_pool_waiting(before) { can_pool_waiting(after) }
  }
}

fn places_new_samples(before: State, after: State, tx: Tx) -> Bool {
  after.animals.all_changes(before.animals, (_, _, new_row) => {
    own_animal(tx, new_row) is some(animal)
      and if after.settings?.check_in == true {
        is_expected(after, animal.sample)
      } else {
        is_waiting(after, animal.sample) or is_batched(after, animal.sample)
      }
  })
}

fn loses_no_expected_tube(before: State, after: State) -> Bool {
  after.expected.all_changes(before.expected, (label, old_row, new_row) => {
    old_row is not some(was)
      or (new_row is none and results.standing_of(after, label)?.tube.volume_ul == was.volume_ul)
  })
}

fn checks_in_as_staff(before: State, after: State, role: Role) -> Bool {
  after.expected.all_changes(before.expected, (label, old_row, _) => {
    old_row is none
      or role is :technician | :veterinarian
      or after.rejected.get(label)?.reason == :cancelled
  })
}

fn loses_no_waiting_tube(before: State, after: State) -> Bool {
  after.waiting.all_old_rows(before.waiting, tube => {
    is_batched(after, tube) or is_rejected(after, tube)
  })
}

fn rejects_rightly(before: State, after: State, role: Role) -> Bool {
  after.rejected.all_changes(before.rejected, (label, _, new_row) => {
    new_row is some(row) and may_reject(before, row.tube(label), row.reason, role)
  })
}

fn may_reject(before: State, tube: Tube, reason: Reason, role: Role) -> Bool {
  match (role, reason) {
    (:technician | :veterinarian, :lost | :damaged) =>
      is_expected(before, tube) or is_waiting(before, tube)
    (:technician | :veterinarian, :too_little) => is_expected(before, tube.as_registered())
      and before.settings?.assay is some(assay)
      and tube.usable_ul() < assay.individual_draw_ul
    (:rancher, :cancelled) => is_expected(before, tube)
    else => false
  }
}

// This rule is only proved if the function is `inline`.
inline fn cancels_own_samples(before: State, after: State, user_id: Str) -> Bool {
  after.rejected.all_changes(before.rejected, (label, _, new_row) => {
    new_row?.reason != :cancelled or owner_of(before, label) == user_id
  })
}

fn owner_of(state: State, label: Str) -> Text? {
  (_, row) = try state.animals.find(it => it.label, label)
  row.owner
}

fn places_tubes_as_registered(before: State, after: State, tx: Tx) -> Bool {
  after.waiting.all_changes(before.waiting, (_, _, new_row) => {
    new_row is not some(tube) or is_incoming(before, after, tx, tube)
  })
    and after.batches.all_new_values(
      before.batches,
      batch => batch.tubes,
      tubes => tubes.all(tube => is_waiting(before, tube) or is_incoming(before, after, tx, tube)),
    )
    and after.expected.all_changes(before.expected, (label, _, new_row) => {
      new_row is not some(row) or is_own_sample(after, tx, row.tube(label))
    })
}

// The change has either checked the tube in or registered it.
fn is_incoming(before: State, after: State, tx: Tx, tube: Tube) -> Bool {
  is_expected(before, tube.as_registered()) or is_own_sample(after, tx, tube)
}

fn is_own_sample(state: State, tx: Tx, tube: Tube) -> Bool {
  state.animals.find(it => it.label, tube.label) is some((_, row))
    and own_animal(tx, row)?.sample == tube
}

fn places_tubes_once(before: State, after: State) -> Bool {
  after.waiting.all_new_values(
    before.waiting,
    tube => tube.label,
    label => place_count(after, label) == 1,
  )
    and after.batches.all_new_values(
      before.batches,
      batch => batch.tubes,
      tubes => tubes.all(tube => place_count(after, tube.label) == 1),
    )
    and after.expected.all_changes(before.expected, (label, _, _) => place_count(after, label) == 1)
    and after.rejected.all_changes(before.rejected, (label, _, _) => place_count(after, label) == 1)
}

fn place_count(state: State, label: Str) -> Int {
  state.waiting.count_by(it => it.label, label)
    + state.batches.count_by(it => it.label, label)
    + (if state.expected.has(label) { 1 } else { 0 })
    + (if state.rejected.has(label) { 1 } else { 0 })
}

// Otherwise the waiting tubes couldn't be pooled, and would hold up all that came after them.
fn waiting_fits_one_pool(state: State) -> Bool {
  claim result == can_pool_waiting(state)

  assay = state.settings?.assay else return state.waiting.size() == 0
  state.waiting.size() <= assay.dilution_limit
    and state.waiting.all()
      .values()
      .all(tube => tube.usable_ul() >= assay.pooled_draw_ul + assay.individual_draw_ul)
}

// These four compare the whole tube, and so its volumes too.
fn is_expected(state: State, tube: Tube) -> Bool {
  state.expected.get(tube.label)?.tube(tube.label) == tube
}

fn is_waiting(state: State, tube: Tube) -> Bool {
  state.waiting.find(it => it.label, tube.label) is some((_, found)) and found == tube
}

fn is_batched(state: State, tube: Tube) -> Bool {
  state.batches.find(it => it.label, tube.label) is some((_, batch)) and batch.tubes.has(tube)
}

fn is_rejected(state: State, tube: Tube) -> Bool {
  state.rejected.get(tube.label)?.tube(tube.label) == tube
}
