// What a batch's results say about each of its samples. Nothing here is stored, so a verdict can't
// disagree with the results.
import json
import ./batch { Batch, Job, Span }

pub type Verdict = testing | cleared | carrier | flagged | inconclusive
pub Verdict is json.Json

pub fn is_part(part: Span, whole: Span) -> Bool {
  whole.from <= part.from and part.to <= whole.to and part != whole
}

// A positive pool is unexplained until some part of it tests positive too.
fn is_unexplained(batch: Batch, pool: Job) -> Bool {
  pool.outcome() == :positive
    and pool.span.is_pool()
    and not batch.jobs.any(job => is_part(job.span, pool.span) and job.outcome() == :positive)
}

// It's flagged once there's no test left that could explain it.
pub fn is_flagged(batch: Batch, pool: Job) -> Bool {
  is_unexplained(batch, pool)
    and not batch.jobs.any(job => is_part(job.span, pool.span) and job.outcome() is none)
}

pub fn verdict(batch: Batch, position: Size) -> Verdict {
  tests = batch.jobs.filter(job => job.span.has(position))
  if tests.any(job => not job.span.is_pool() and job.outcome() == :positive) { return :carrier }
  if tests.any(job => is_flagged(batch, job)) { return :flagged }

  // A negative part has to wait for the other parts, since their pool may yet be flagged.
  if tests.any(job => job.outcome() is none or is_unexplained(batch, job)) { return :testing }
  if tests.any(job => job.outcome() == :negative) { :cleared } else { :inconclusive }
}
