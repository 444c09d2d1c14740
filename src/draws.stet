// Carries a batch's claims about volumes over to what technicians are shown.
part of jobs

// If technicians draw just what they're shown, the pools leave enough for an individual test, and
// no tube runs dry.
pub proof fn shown_draws_leave_enough(batch: Batch, shown: [JobView], position: Size) {
  require position < batch.tubes.size and shown.size == batch.jobs.size
  require every number, job in batch.jobs { describes(shown[number], batch, job) }
  claim shown.sum(job => if job.samples.size > 1 {
    draw_from(job, batch.tubes[position].label)
  } else {
    0
  }) + batch.assay.individual_draw_ul <= batch.tubes[position].usable_ul()

  claim shown.sum(job => draw_from(job, batch.tubes[position].label))
    <= batch.tubes[position].usable_ul()

  shown_draws_are_counted(batch, shown, position, shown.size)
}

proof fn shown_draws_are_counted(batch: Batch, shown: [JobView], position: Size, done: Size) {
  require position < batch.tubes.size and done <= shown.size == batch.jobs.size
  require every number, job in batch.jobs { describes(shown[number], batch, job) }

  spec label = batch.tubes[position].label
  spec pooled_ul = batch.assay.pooled_draw_ul * pool_count(batch.jobs[..done], position)
  spec alone_ul = batch.assay.individual_draw_ul * individual_count(batch.jobs[..done], position)
  claim shown[..done].sum(job => if job.samples.size > 1 { draw_from(job, label) } else { 0 })
    == pooled_ul
  claim shown[..done].sum(job => draw_from(job, label)) == pooled_ul + alone_ul

  if done > 0 {
    shown_draws_are_counted(batch, shown, position, done - 1)
    spec span = batch.jobs[done - 1].span
    prove shown[done - 1].samples.has(label) == span.has(position)
  }
}

spec fn draw_from(job: JobView, label: Text) -> Int {
  if job.samples.has(label) { job.draw_ul } else { 0 }
}

// No job that a technician can take or is holding lists a rejected tube.
pub proof fn a_rejected_tube_is_not_drawn(
  batch: Batch,
  shown: JobView,
  number: Size,
  position: Size,
) {
  require position < batch.tubes.size and batch.is_rejected(position)
  require number < batch.jobs.size and describes(shown, batch, batch.jobs[number])
  claim if shown.status is :open | :claimed { not shown.samples.has(batch.tubes[position].label) }
}
