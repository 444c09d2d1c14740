// A batch is some samples that were pooled together, and every test that has followed from that.
// Only this module can add a job to one or change a job, so its rules hold for every route.
import json
import server/store
import ./lab { Assay, Measured, Microliters, PoolSize }

// A sample as the lab knows it, with nothing to say whose it is. `volume_ul` is what its rancher
// registered, and `measured_ul` is what the lab found in it.
pub data Tube { label: Text, volume_ul: Microliters, measured_ul: Measured? = none }

pub fn Tube.as_registered(self) -> Tube { Tube { ..self, measured_ul: none } }

// The volume that the lab goes by.
pub fn Tube.usable_ul(self) -> Int {
  claim if @measured_ul is some(measured) { result == measured } else { result == @volume_ul }

  @measured_ul else @volume_ul
}

// A run of a batch's tubes, by position. It includes `from` and stops short of `to`.
pub data Span { from: Size, to: Size } where from < to

pub fn Span.size(self) -> Int { @to - @from }
pub fn Span.is_pool(self) -> Bool { @size() > 1 }
pub fn Span.has(self, position: Int) -> Bool { @from <= position < @to }

pub fn alone(position: Size) -> Span { Span { from: position, to: position + 1 } }

pub type Outcome = positive | negative | unclear
pub Outcome is json.Json

// Who did something, and when.
pub data Stamp { by: Text, at: Moment }

// A job is withdrawn, with nothing drawn for it, if the dilution limit falls below its size or one
// of its tubes is rejected.
pub type Stage = open | claimed(Stamp) | reported(Outcome, Stamp) | withdrawn

// One test, of a pool or of a single sample.
pub data Job { span: Span, is_repeat: Bool = false, stage: Stage = :open }

pub fn Job.outcome(self) -> Outcome? {
  if @stage is :reported(outcome, _) { outcome } else { none }
}

pub fn Job.is_unfinished(self) -> Bool { @stage is :open | :claimed(_) }

pub fn Job.holder(self) -> Text? {
  if @stage is :claimed(stamp) { stamp.by } else { none }
}

// How much this job takes from each of its tubes.
pub fn Job.draw_ul(self, assay: Assay) -> Int {
  if @stage is :withdrawn { return 0 }
  if @span.is_pool() { assay.pooled_draw_ul } else { assay.individual_draw_ul }
}

pub type Mishap = lost | damaged
pub Mishap is json.Json

// A tube that was rejected after it was pooled. It keeps its position, for the jobs it was in.
pub data Rejection { position: Size, mishap: Mishap }

pub fn can_be_pooled(assay: Assay, left_ul: Int) -> Bool {
  left_ul >= assay.pooled_draw_ul + assay.individual_draw_ul
}

// A job's number is its position in `jobs`. `assay` is the one that the tubes were pooled under,
// except that its dilution limit may have been lowered since.
pub type Batch {
  pub readonly assay: Assay,
  pub readonly tubes: List<Tube>,
  pub readonly jobs: List<Job>,
  pub readonly rejections: List<Rejection> = [],
}
  claim every job in @jobs { job.span.to <= @tubes.size }

  // A label names one tube.
  // allow(slow-guard): A batch has at most 128 tubes.
  claim every later in 0..@tubes.size {
    every earlier in 0..later { @tubes[earlier].label != @tubes[later].label }
  }

  // No pool that's on offer is larger than the dilution limit.
  claim every job in @jobs {
    job.stage is not :open or job.span.to - job.span.from <= @assay.dilution_limit
  }

  // Pooling always leaves enough of each sample for one individual test.
  // allow(slow-guard): A batch has at most 128 tubes, and four jobs for each.
  claim every position, tube in @tubes {
    @assay.individual_draw_ul + @assay.pooled_draw_ul * pool_count(@jobs, position)
      <= tube.usable_ul()
  }

  // No job asks for more than is left in a tube.
  // allow(slow-guard): A batch has at most 128 tubes, and four jobs for each.
  claim every position, tube in @tubes {
    @assay.individual_draw_ul * individual_count(@jobs, position)
        + @assay.pooled_draw_ul * pool_count(@jobs, position)
      <= tube.usable_ul()
  }

  // A sample is in one unfinished job at a time, and each of its jobs is part of the one before.
  // allow(slow-guard): A batch has at most 128 tubes, and four jobs for each.
  claim every later in 0..@jobs.size {
    every earlier in 0..later { may_follow(@jobs[earlier], @jobs[later].span) }
  }

  // No sample is dropped. Unless it's rejected, each has a job still to come, a negative test, or a
  // test of its own.
  // allow(slow-guard): A batch has at most 128 tubes, and four jobs for each.
  claim every position in 0..@tubes.size {
    (any job in @jobs { accounts_for(job, position) })
      or any rejection in @rejections { rejection.position == position }
  }

  // Nobody is asked to draw from a rejected tube, and no test has given its animal an answer.
  // allow(slow-guard): A batch has at most 128 tubes, and four jobs for each.
  claim every rejection in @rejections {
    every job in @jobs { leaves_unanswered(job, rejection.position) }
  }

  // This is what makes a verdict final.
  claim every method { @continues(old self) }

  // The tests can't go on for ever, since each result uses up one of those that were allowed for.
  claim every method { @most_tests() <= (old self).most_tests() }

// No result or rejection has changed since `earlier`. New jobs have only come from unfinished ones,
// and new rejections from open ones.
pub spec fn Batch.continues(self, earlier: Batch) -> Bool {
  @assay.pooled_draw_ul == earlier.assay.pooled_draw_ul
    and @assay.individual_draw_ul == earlier.assay.individual_draw_ul
    and @assay.dilution_limit <= earlier.assay.dilution_limit
    and @tubes == earlier.tubes
    and @jobs.size >= earlier.jobs.size
    and every number, job in @jobs {
      if number < earlier.jobs.size {
        job.span == earlier.jobs[number].span
          and (earlier.jobs[number].stage is :open | :claimed(_)
            or job.stage == earlier.jobs[number].stage)
      } else {
        any source in earlier.jobs {
          source.stage is :open | :claimed(_)
            and source.span.from <= job.span.from
            and job.span.to <= source.span.to
        }
      }
    }
    and earlier.rejections.is_prefix_of(@rejections)
    and every rejection in @rejections[earlier.rejections.size..] {
      earlier.is_on_offer(rejection.position)
    }
}

pub spec fn Batch.is_on_offer(self, position: Int) -> Bool {
  any job in @jobs {
    job.stage is :open and job.span.from <= position < job.span.to
  }
}

pub spec fn Batch.is_rejected(self, position: Int) -> Bool {
  any rejection in @rejections { rejection.position == position }
}

// The most results that a batch can ever have, counting those that it has already.
spec fn Batch.most_tests(self) -> Int {
  claim result >= @jobs.size

  @jobs.sum(job => most_tests_from(job))
}

// At worst, a job is repeated and then split, and so is each of its parts.
spec fn most_tests_from(job: Job) -> Int {
  if job.stage is :reported(_, _) | :withdrawn { return 1 }
  4 * (job.span.to - job.span.from) - if job.is_repeat { 3 } else { 2 }
}

// Only claims call these five, so that a slip in the code can't change them too.
pub fn pool_count(jobs: [Job], position: Int) -> Int {
  jobs.count(job => {
    job.stage is not :withdrawn
      and job.span.from <= position < job.span.to
      and job.span.to - job.span.from > 1
  })
}

pub fn individual_count(jobs: [Job], position: Int) -> Int {
  jobs.count(job => {
    job.stage is not :withdrawn and job.span.from == position and job.span.to - 1 == position
  })
}

fn may_follow(earlier: Job, span: Span) -> Bool {
  is_apart = span.to <= earlier.span.from or earlier.span.to <= span.from
  is_within = earlier.span.from <= span.from and span.to <= earlier.span.to
  match earlier.stage {
    :reported(:positive, _) | :withdrawn => is_apart or (is_within and span != earlier.span)
    :reported(:unclear, _) => is_apart or is_within
    else => is_apart
  }
}

fn accounts_for(job: Job, position: Int) -> Bool {
  job.span.from <= position < job.span.to
    and job.stage is not :withdrawn
    and (job.span.to - job.span.from == 1 or job.stage is not :reported(:positive | :unclear, _))
}

fn leaves_unanswered(job: Job, position: Int) -> Bool {
  not (job.span.from <= position < job.span.to)
    or job.stage is :withdrawn | :reported(:unclear, _)
    or (job.stage is :reported(:positive, _) and job.span.to - job.span.from > 1)
}

pub Batch is store.Row
pub Batch is Equal

// Starts with one job, for all of the tubes.
pub fn Batch.new(assay: Assay, take tubes: List<Tube>) -> Batch {
  require 1 <= tubes.size <= assay.dilution_limit
  require tubes.all(tube => tube.usable_ul() >= assay.individual_draw_ul)
  require tubes.size == 1 or tubes.all(tube => can_be_pooled(assay, tube.usable_ul()))
  require every later in 0..tubes.size {
    every earlier in 0..later { tubes[earlier].label != tubes[later].label }
  }

  claim result.assay == assay and is_permutation(result.tubes, tubes)
  claim result.most_tests() < 4 * tubes.size

  // With the emptiest tubes last, those that run too low to pool are always at the end of a span.
  tubes.sort_by(tube => -tube.usable_ul())
  span = Span { from: 0, to: tubes.size }
  Batch { assay, tubes, jobs: [Job { span }] }
}

pub fn Batch.is_finished(self) -> Bool { not @jobs.any(job => job.is_unfinished()) }

pub fn Batch.mishap_at(self, position: Int) -> Mishap? {
  @rejections.first_where(rejection => rejection.position == position)?.mishap
}

// A tube is in at most one unfinished job, and this is its number.
pub fn Batch.unfinished_at(self, position: Int) -> Size? {
  @jobs.find_where(job => job.is_unfinished() and job.span.has(position))
}

fn Batch.is_too_large(self, job: Job) -> Bool { job.span.size() > @assay.dilution_limit }

spec fn Batch.unspent_ul(self, position: Int) -> Int {
  @tubes[position].usable_ul()
    - @assay.pooled_draw_ul * pool_count(@jobs, position)
    - @assay.individual_draw_ul * individual_count(@jobs, position)
}

// A job's share is set aside as soon as the job exists.
fn Batch.left_ul(self, position: Size) -> Int {
  claim result == @unspent_ul(position)

  var left: Int = @tubes[position].usable_ul()
  for job in @jobs {
    if job.span.has(position) { left -= job.draw_ul(@assay) }
  }

  left
}

pub type Refusal = already_claimed | not_claimed | not_yours | already_reported | withdrawn

pub fn Batch.hand_out(edit self, number: Size, stamp: Stamp) {
  claim succeeds == ((old @jobs)[number].stage is :open)
  claim if succeeds { @jobs[number].stage == :claimed(stamp) }

  match @jobs[number].stage {
    :open => @jobs[number].stage = :claimed(stamp)
    :claimed(_) => fail Refusal.already_claimed
    :reported(_, _) => fail Refusal.already_reported
    :withdrawn => fail Refusal.withdrawn
  }
}

fn Job.check_held_by(self, technician: Str) {
  match @stage {
    :open => fail Refusal.not_claimed
    :claimed(stamp) => if stamp.by != technician { fail Refusal.not_yours }
    :reported(_, _) => fail Refusal.already_reported
    :withdrawn => fail Refusal.withdrawn
  }
}

// For a technician who hasn't drawn from the tubes, so the next one can use the same share.
pub fn Batch.release(edit self, number: Size, technician: Str) {
  claim succeeds == ((old @jobs)[number].stage is :claimed(held) and held.by == technician)
  claim if succeeds {
    @jobs[number].stage
      == if @jobs[number].span.size() > @assay.dilution_limit { :withdrawn } else { :open }
  }

  @jobs[number].check_held_by(technician)
  if @is_too_large(@jobs[number]) {
    @withdraw(number, @assay.dilution_limit)
  } else {
    @jobs[number].stage = :open
  }
}

// A claimed job stays with its holder, who may have drawn it.
pub fn Batch.lower_limit(edit self, limit: PoolSize) {
  claim @is_lowered_from(old self, limit)

  if limit >= @assay.dilution_limit { return }
  for number in 0..@jobs.size {
    invariant @assay == old @assay and @continues(old self)
    invariant every other, job in @jobs {
      if other >= (old @jobs).size {
        job.stage is :open and job.span.size() <= limit
      } else if other < number {
        job == limited((old @jobs)[other], limit)
      } else {
        job == (old @jobs)[other]
      }
    }

    if @jobs[number].stage is :open and @jobs[number].span.size() > limit {
      @withdraw(number, limit)
    }
  }

  @assay.dilution_limit = limit
}

// Just the open jobs that were over the limit are withdrawn, and any new job is open.
pub spec fn Batch.is_lowered_from(self, earlier: Batch, limit: Int) -> Bool {
  @continues(earlier)
    and @assay.dilution_limit == min(limit, earlier.assay.dilution_limit)
    and every number, job in @jobs {
      if number < earlier.jobs.size {
        job == limited(earlier.jobs[number], limit)
      } else {
        job.stage is :open
      }
    }
}

spec fn limited(job: Job, limit: Int) -> Job {
  if job.stage is :open and job.span.size() > limit {
    Job { ..job, stage: :withdrawn }
  } else {
    job
  }
}

// The job's share of each tube wasn't drawn, so it goes to the smaller job that takes its place.
fn Batch.withdraw(edit self, number: Size, limit: PoolSize) {
  proved require number < @jobs.size and @jobs[number].is_unfinished()
  proved require limit < @jobs[number].span.size() and limit <= @assay.dilution_limit
  claim @assay == old @assay
  claim every other, job in @jobs {
    if other >= (old @jobs).size {
      job.stage is :open and job.span.size() <= limit
    } else if other == number {
      job == Job { ..(old @jobs)[other], stage: :withdrawn }
    } else {
      job == (old @jobs)[other]
    }
  }

  span = @jobs[number].span
  parts = halve_to_fit(span, limit)
  prove every position in span.from..span.to { individual_count(@jobs, position) == 0 }

  @jobs[number].stage = :withdrawn
  @jobs.extend(parts)

  prove every position in 0..@tubes.size {
    pool_count(@jobs, position)
        == pool_count(old @jobs, position)
          - (if span.has(position) { 1 } else { 0 })
          + pool_count(parts, position)
      and individual_count(@jobs, position)
        == individual_count(old @jobs, position) + individual_count(parts, position)
  }
}

pub type RejectionRefusal = already_claimed | too_late

// The tubes on either side of this one carry on without it, and take over their shares of its job.
pub fn Batch.reject(edit self, position: Size, mishap: Mishap) {
  claim succeeds == (old self).is_on_offer(position)
  claim if fails { self == old self }
  claim if succeeds {
    @rejections == old @rejections + [Rejection { position, mishap }]
  }

  // Just that job is withdrawn, and at most two take its place.
  claim if succeeds {
    @jobs.size <= (old @jobs).size + 2 and every number, job in @jobs {
      if number >= (old @jobs).size {
        job.stage is :open and not job.is_repeat
      } else if (old @jobs)[number].stage is :open and job.span.from <= position < job.span.to {
        job == Job { ..(old @jobs)[number], stage: :withdrawn }
      } else {
        job == (old @jobs)[number]
      }
    }
  }

  // Nobody else's sample loses its turn, or is given another.
  claim every other in 0..@tubes.size {
    other == position or @is_on_offer(other) == (old self).is_on_offer(other)
  }

  number = @unfinished_at(position) else fail RejectionRefusal.too_late
  if @jobs[number].stage is not :open { fail RejectionRefusal.already_claimed }

  parts = either_side(@jobs[number].span, position)
  @jobs[number].stage = :withdrawn
  @jobs.extend(parts)
  @rejections.push(Rejection { position, mishap })
}

fn either_side(span: Span, position: Size) -> List<Job> {
  var parts = List<Job>()
  if span.from < position {
    parts.push(Job { span: Span { from: span.from, to: position } })
  }

  if position + 1 < span.to {
    parts.push(Job { span: Span { from: position + 1, to: span.to } })
  }

  parts
}

// For a claim whose result will never come. Its share may have been drawn, so the job can't just be
// opened again, and it counts as an unclear test.
pub fn Batch.write_off(edit self, number: Size, stamp: Stamp) {
  claim succeeds == ((old @jobs)[number].stage is :claimed(_))
  claim if succeeds { @jobs[number].stage == :reported(:unclear, stamp) }

  match @jobs[number].stage {
    :open => fail Refusal.not_claimed
    :claimed(_) => @finish(number, :unclear, stamp)
    :reported(_, _) => fail Refusal.already_reported
    :withdrawn => fail Refusal.withdrawn
  }
}

pub fn Batch.report(edit self, number: Size, outcome: Outcome, stamp: Stamp) {
  claim succeeds == ((old @jobs)[number].stage is :claimed(held) and held.by == stamp.by)
  claim if succeeds {
    if outcome == :negative and @jobs[number].span.size() > @assay.dilution_limit {
      @jobs[number].stage == :reported(:unclear, stamp)
    } else {
      @jobs[number].stage == :reported(outcome, stamp)
    }
  }

  @jobs[number].check_held_by(stamp.by)

  // A pool that's too dilute can miss a carrier.
  may_have_missed = outcome == :negative and @is_too_large(@jobs[number])
  @finish(number, if may_have_missed { :unclear } else { outcome }, stamp)
}

fn Batch.finish(edit self, number: Size, outcome: Outcome, stamp: Stamp) {
  proved require number < @jobs.size and @jobs[number].is_unfinished()
  claim @jobs[number].stage == :reported(outcome, stamp)

  follow_ups = @follow_ups(@jobs[number], outcome)
  @jobs[number].stage = :reported(outcome, stamp)
  @jobs.extend(follow_ups)

  // Just the follow-ups draw anything more from the tubes.
  prove every position in 0..@tubes.size {
    pool_count(@jobs, position)
        == pool_count(old @jobs, position) + pool_count(follow_ups, position)
      and individual_count(@jobs, position)
        == individual_count(old @jobs, position) + individual_count(follow_ups, position)
  }
}

fn Batch.follow_ups(self, job: Job, outcome: Outcome) -> List<Job> {
  proved require @jobs.has(job) and job.is_unfinished()
  claim every position in 0..@tubes.size {
    @assay.individual_draw_ul * individual_count(result, position)
        + @assay.pooled_draw_ul * pool_count(result, position)
      <= @unspent_ul(position)
  }

  if outcome == :negative { return [] }
  may_repeat = not job.is_repeat and not @is_too_large(job)
  if outcome == :unclear and may_repeat and @has_enough_for(job.span) {
    return [Job { span: job.span, is_repeat: true }]
  }

  if job.span.is_pool() { @split(job.span) } else { [] }
}

fn Batch.has_enough_for(self, span: Span) -> Bool {
  proved require span.to <= @tubes.size

  if span.is_pool() {
    @end_of_poolable(span) == span.to
  } else {
    @left_ul(span.from) >= @assay.individual_draw_ul
  }
}

// Halves the tubes that can spare another draw for a pool, and tests each of the others alone.
fn Batch.split(self, span: Span) -> List<Job> {
  proved require span.to <= @tubes.size and span.is_pool()
  claim divides(result, span.from, span.to, min(@assay.dilution_limit, span.size() - 1))
  claim result.sum(part => most_tests_from(part)) <= 4 * span.size() - 4
  claim every position in span.from..span.to {
    if pool_count(result, position) > 0 {
      @unspent_ul(position) >= @assay.pooled_draw_ul + @assay.individual_draw_ul
    }
  }

  end = @end_of_poolable(span)
  middle = span.from + (end - span.from) / 2
  limit = @assay.dilution_limit
  var parts = List<Job>()
  if span.from < middle {
    parts.extend(halve_to_fit(Span { from: span.from, to: middle }, limit))
  }

  if middle < end {
    parts.extend(halve_to_fit(Span { from: middle, to: end }, limit))
  }

  for position in end..span.to {
    invariant divides(parts, span.from, position, min(limit, span.size() - 1))
    invariant parts.size >= min(position - span.from, 2)
    invariant every later in end..span.to { pool_count(parts, later) == 0 }

    parts.push(Job { span: alone(position) })
  }

  parts
}

// Returns one job for the span if it's within the limit, and otherwise does the same for each half.
// allow(deep-input): It halves a size of at most 128.
fn halve_to_fit(span: Span, limit: PoolSize) -> List<Job> {
  claim terminates
  claim divides(result, span.from, span.to, limit)
  claim result.size >= if span.size() <= limit { 1 } else { 2 }
  decreases span.size()

  if span.size() <= limit { return [Job { span }] }
  middle = span.from + span.size() / 2
  halve_to_fit(Span { from: span.from, to: middle }, limit)
    + halve_to_fit(Span { from: middle, to: span.to }, limit)
}

// These are new jobs of at most `most` tubes, and each tube from `from` to `to` is in just one.
spec fn divides(parts: [Job], from: Int, to: Int, most: Int) -> Bool {
  (every part in parts {
    part.stage is :open
      and not part.is_repeat
      and from <= part.span.from
      and part.span.to <= to
      and part.span.to - part.span.from <= most
  })
    and (every later in 0..parts.size {
      every earlier in 0..later { parts[earlier].span.to <= parts[later].span.from }
    })
    and parts.sum(part => most_tests_from(part)) == 4 * (to - from) - 2 * parts.size
    and every position in from..to {
      pool_count(parts, position) + individual_count(parts, position) == 1
    }
}

fn Batch.end_of_poolable(self, span: Span) -> Size {
  proved require span.to <= @tubes.size
  claim span.from <= result <= span.to
  claim every position in span.from..result {
    @unspent_ul(position) >= @assay.pooled_draw_ul + @assay.individual_draw_ul
  }

  for position in span.from..span.to {
    if not can_be_pooled(@assay, @left_ul(position)) { return position }
  }

  span.to
}
