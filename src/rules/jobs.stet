// The rules on batches, their jobs and their results.
part of state

fn rules_on_jobs(before: State, after: State, role: Role, edit tx: Tx) {
  kept_assay = tx.keeps_rule("a batch follows the lab's assay", follows_assay(before, after))
  proved require kept_assay

  kept_rejections = tx.keeps_rule(
    "only staff reject a pooled tube, while its job is open, and that's final",
    rejects_pooled_rightly(before, after, role),
  )
  proved require kept_rejections

  kept_order = tx.keeps_rule(
    "a job is claimed, then reported by its holder, and then kept",
    moves_jobs_in_order(before, after, tx.user_id, role),
  )
  proved require kept_order

  if not tx.skips_proof {
    proved require keeps_results(before, after)
    proved require if batches_heed_limit(before) { batches_heed_limit(after) }
    proved require if batches_heed_limit(before) { takes_no_dilute_negative(before, after) }
  }
}

fn follows_assay(before: State, after: State) -> Bool {
  after.batches.all_changes(before.batches, (_, old_batch, new_batch) => {
    match (old_batch?.assay, new_batch?.assay) {
      (_, none) => true
      (none, some(assay)) => after.settings?.assay == assay
      (some(was), some(now)) => now == was or is_corrected(was, now, after.settings)
    }
  })
}

// Once tubes are pooled, all that can change is the dilution limit, which can fall to the lab's.
fn is_corrected(was: Assay, now: Assay, settings: Settings?) -> Bool {
  now.has_same_draws(was)
    and now.dilution_limit < was.dilution_limit
    and settings?.assay.dilution_limit == now.dilution_limit
}

fn rejects_pooled_rightly(before: State, after: State, role: Role) -> Bool {
  after.batches.all_changes(before.batches, (_, old_batch, new_batch) => {
    match (old_batch, new_batch) {
      (some(earlier), some(later)) => may_reject_pooled(earlier, later, role)
      (none, some(added)) => added.rejections.is_empty()
      (_, none) => true
    }
  })
}

fn may_reject_pooled(earlier: Batch, later: Batch, role: Role) -> Bool {
  known = earlier.rejections.size
  if later.rejections.first_items(known) != earlier.rejections { return false }
  later.rejections[known..].all(rejection => {
    role is :technician | :veterinarian
      and earlier.jobs.any(job => job.stage is :open and job.span.has(rejection.position))
  })
}

fn moves_jobs_in_order(before: State, after: State, user_id: Str, role: Role) -> Bool {
  after.batches.all_changes(before.batches, (_, old_batch, new_batch) => {
    match (old_batch, new_batch) {
      (some(earlier), some(later)) => is_next_state(earlier, later, user_id, role)
      (none, some(added)) => added.jobs.all(job => job.stage is :open)
      (_, none) => false
    }
  })
}

fn is_next_state(earlier: Batch, later: Batch, user_id: Str, role: Role) -> Bool {
  if later.tubes != earlier.tubes { return false }
  if later.jobs.size < earlier.jobs.size { return false }
  for number, job in earlier.jobs {
    now = later.jobs[number]
    if now.span != job.span { return false }
    if now.stage == job.stage or is_withdrawn_by_rejection(job, now, later) { continue }
    if not may_move(job.stage, now.stage, user_id, role) { return false }
    fits = now.span.size() <= later.assay.dilution_limit
    if now.stage is :withdrawn and fits { return false }
    if now.stage is :reported(:negative, _) and not fits { return false }
  }

  later.jobs[earlier.jobs.size..].all(job => job.stage is :open)
}

fn is_withdrawn_by_rejection(was: Job, now: Job, batch: Batch) -> Bool {
  was.stage is :open
    and now.stage is :withdrawn
    and batch.rejections.any(rejection => now.span.has(rejection.position))
}

fn may_move(from: Stage, to: Stage, user_id: Str, role: Role) -> Bool {
  match (role, from, to) {
    (:technician, :open, :claimed(held)) => held.by == user_id
    (:technician, :claimed(held), :open | :reported(_, _) | :withdrawn) => held.by == user_id
    (:veterinarian, :claimed(_), :reported(:unclear, _)) => true
    (:veterinarian, :open, :withdrawn) => true
    else => false
  }
}
