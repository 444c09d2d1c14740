// What a batch's results say about each of its samples. Nothing here is stored, so a verdict can't
// disagree with the results.
import ./batch { Batch, Job, Span }

pub type Verdict = testing | cleared | carrier | flagged | inconclusive | rejected

pub fn is_part(part: Span, whole: Span) -> Bool {
  whole.from <= part.from and part.to <= whole.to and part != whole
}

// A positive pool is unexplained until some part of it tests positive too.
fn is_unexplained(batch: Batch, pool: Job) -> Bool {
  pool.outcome() == :positive
    and pool.span.is_pool()
    and not batch.jobs.any(job => is_part(job.span, pool.span) and job.outcome() == :positive)
}

// It's flagged once there's no test left that could explain it.
pub fn is_flagged(batch: Batch, pool: Job) -> Bool {
  claim result == is_contradicted(batch, pool)

  is_unexplained(batch, pool)
    and not batch.jobs.any(job => is_part(job.span, pool.span) and job.is_unfinished())
}

pub fn verdict(batch: Batch, position: Size) -> Verdict {
  require position < batch.tubes.size

  // An animal is named a carrier when its own sample has tested positive, and only then.
  claim (result == :carrier) == any job in batch.jobs {
    job.span.from == position and job.span.to == position + 1 and is_positive(job)
  }

  // A sample is rejected just when its own tube was, whatever comes of its pools.
  claim (result == :rejected) == batch.is_rejected(position)

  // A positive pool whose parts all test negative is flagged.
  claim (result is :flagged | :rejected)
    == (batch.is_rejected(position)
      or any pool in batch.jobs { includes(pool, position) and is_contradicted(batch, pool) })

  // An animal is cleared by a negative test, once each positive test of it is put down to others.
  claim (result == :cleared) == is_ruled_out(batch, position)

  // Nobody is given up on before their own sample has been tested.
  claim if result == :inconclusive {
    any job in batch.jobs {
      job.span.from == position
        and job.span.to == position + 1
        and job.stage is :reported(:unclear, _)
    }
  }

  // No verdict is given while a test that could change it is still out.
  claim (result != :testing) == (batch.is_rejected(position) or is_settled(batch, position))

  // A sample is only said to be in testing while the lab has a job to do.
  claim if result == :testing {
    any job in batch.jobs { job.stage is :open | :claimed(_) }
  }

  if batch.mishap_at(position) is not none { return :rejected }
  tests = batch.jobs.filter(job => job.span.has(position))
  if tests.any(job => not job.span.is_pool() and job.outcome() == :positive) { return :carrier }
  if tests.any(job => is_flagged(batch, job)) { return :flagged }

  // A negative part has to wait for the other parts, since their pool may yet be flagged.
  if tests.any(job => job.is_unfinished() or is_unexplained(batch, job)) { return :testing }
  if tests.any(job => job.outcome() == :negative) { :cleared } else { :inconclusive }
}

// So a pool is never flagged while a sample that it could still test has been left out.
pub proof fn a_positive_pool_is_split(batch: Batch, number: Size, position: Size) {
  require number < batch.jobs.size and includes(batch.jobs[number], position)
  require is_positive(batch.jobs[number]) and batch.jobs[number].span.size() > 1
  claim batch.is_rejected(position) or any part in batch.jobs {
    is_inside(part, batch.jobs[number])
      and includes(part, position)
      and part.stage is not :withdrawn
  }
}

pub proof fn a_verdict_is_final(earlier: Batch, later: Batch, position: Size) {
  require position < earlier.tubes.size
  require later.continues(earlier) and verdict(earlier, position) != :testing
  claim verdict(later, position) == verdict(earlier, position)

  // The sample's own tests are all over, and later jobs can't undo a flag or an explanation.
  prove every number, pool in earlier.jobs {
    if is_contradicted(earlier, pool) { is_contradicted(later, later.jobs[number]) }
  }

  prove every number, pool in earlier.jobs {
    if has_positive_part(earlier, pool) { has_positive_part(later, later.jobs[number]) }
  }
}

// ## Terms for the claims, which share no code with what they check

pub spec fn includes(job: Job, position: Int) -> Bool { job.span.from <= position < job.span.to }
pub spec fn is_positive(job: Job) -> Bool { job.stage is :reported(:positive, _) }

spec fn is_inside(part: Job, pool: Job) -> Bool {
  pool.span.from <= part.span.from
    and part.span.to <= pool.span.to
    and part.span.to - part.span.from < pool.span.to - pool.span.from
}

pub spec fn is_contradicted(batch: Batch, pool: Job) -> Bool {
  is_positive(pool) and pool.span.to - pool.span.from > 1 and every part in batch.jobs {
    if is_inside(part, pool) {
      part.stage is :reported(:negative | :unclear, _) | :withdrawn
    }
  }
}

spec fn is_ruled_out(batch: Batch, position: Int) -> Bool {
  (any job in batch.jobs {
    includes(job, position) and job.stage is :reported(:negative, _)
  })
    and every pool in batch.jobs {
      if includes(pool, position) and is_positive(pool) { has_positive_part(batch, pool) }
    }
}

spec fn has_positive_part(batch: Batch, pool: Job) -> Bool {
  any part in batch.jobs { is_inside(part, pool) and is_positive(part) }
}

spec fn is_settled(batch: Batch, position: Int) -> Bool {
  every job in batch.jobs {
    if includes(job, position) {
      job.stage is :reported(_, _) | :withdrawn
        and (not is_positive(job)
          or job.span.to - job.span.from == 1
          or is_contradicted(batch, job)
          or has_positive_part(batch, job))
    }
  }
}
