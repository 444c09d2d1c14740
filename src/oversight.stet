// The routes by which the veterinarian sees inconsistencies, and what pooling has saved.
import json { Json }
import server/http { Request, Staff }
import server/members { Members }
import server/verbs { Verbs }
import ./access
import ./batch { Batch, Job, Span, Tube }
import ./jobs { JobId, JobView }
import ./paging { Cursor }
import ./results { Status }
import ./state { Reason, State, database }
import ./verdicts

pub fn add_routes(edit router: http.Router<Text>) {
  router.read("GET /inconsistencies", list_inconsistencies)
  router.read("GET /summary", summarize)
}

type Kind = all_parts_negative | some_parts_unclear | some_tubes_rejected

// `status` is the animal's, so it moves on from "flagged" once a new sample is registered.
// `reason` is this tube's, if it was rejected.
data FlaggedAnimal is Json {
  label: Text,
  rancher: Text,
  tag: Text,
  status: Status,
  reason: Reason?,
}

data Inconsistency is Json {
  kind: Kind,
  pool: JobView,
  parts: List<JobView>,
  animals: List<FlaggedAnimal>,
}

data Inconsistencies is Json { inconsistencies: List<Inconsistency>, next: Text? }

// A page has the flagged pools of up to 20 batches, newest batch first.
fn list_inconsistencies(vet: Staff<Text>, request: Request, cursor: Cursor) -> Inconsistencies {
  people = database.members()
  database.read(request, state => {
    flagged = state.batches.all_with_key(it => it.has_flag, true).reversed()
    page = flagged.page(cursor.from, 20, (id, batch) => {
      var found = List<Inconsistency>()
      for number, job in batch.jobs {
        if not verdicts.is_flagged(batch, job) { continue }
        found.push(Inconsistency {
          kind: kind_of(batch, job),
          pool: jobs.view(JobId { batch: id, number }, batch),
          parts: parts_of(id, batch, job.span),
          animals: batch.tubes[job.span.from..job.span.to].map(
            tube => identify(state, people, vet, tube)
          ),
        })
      }

      found
    })

    Inconsistencies { inconsistencies: page.items.flat_map(found => found), next: page.next }
  })
}

fn kind_of(batch: Batch, pool: Job) -> Kind {
  proved require batch.jobs.has(pool) and verdicts.is_contradicted(batch, pool)

  // The assay is only blamed if a sound tube's own test was unclear.
  claim if result == :some_parts_unclear {
    any job in batch.jobs {
      job.span.size() == 1
        and verdicts.includes(pool, job.span.from)
        and job.stage is :reported(:unclear, _)
        and not batch.is_rejected(job.span.from)
    }
  }

  // A rejection is only blamed if there was one, and is never passed off as a negative.
  claim result == :some_parts_unclear
    or (result == :some_tubes_rejected)
      == any position in pool.span.from..pool.span.to { batch.is_rejected(position) }

  var kind = Kind.all_parts_negative
  for position in pool.span.from..pool.span.to {
    if batch.mishap_at(position) is not none {
      kind = :some_tubes_rejected
    } else if not batch.jobs.any(job => job.span.has(position) and job.outcome() == :negative) {
      return :some_parts_unclear
    }
  }

  kind
}

fn parts_of(id: Str, batch: Batch, pool: Span) -> List<JobView> {
  var parts = List<JobView>()
  for number, job in batch.jobs {
    if verdicts.is_part(job.span, pool) and job.stage is not :withdrawn {
      parts.push(jobs.view(JobId { batch: id, number }, batch))
    }
  }

  parts
}

fn identify(state: State, people: Members, vet: Staff<Text>, tube: Tube) -> FlaggedAnimal {
  (_, stored) = state.animals.find(it => it.label, tube.label) else panic("no animal is removed")
  animal = access.read_as_vet(vet, stored)
  rancher = people.get(stored.owner) else panic("no account is removed")
  FlaggedAnimal {
    label: tube.label,
    rancher: rancher.name,
    tag: animal.tag,
    status: results.status_of(state, animal.sample),
    reason: results.standing_of_sample(state, tube).reason,
  }
}

data Counts is Json {
  expected: Int = 0,
  waiting: Int = 0,
  testing: Int = 0,
  cleared: Int = 0,
  carrier: Int = 0,
  flagged: Int = 0,
  inconclusive: Int = 0,
  rejected: Int = 0,
}

data Summary is Json {
  samples: Counts,
  flagged_pools: Int = 0,
  tests_run: Int = 0,
  tests_saved: Int = 0,
}

fn summarize(_: Staff<Text>, request: Request) -> Summary {
  database.read(request, state => {
    var summary = Summary {
      samples: Counts {
        expected: state.expected.size(),
        waiting: state.waiting.size(),
        rejected: state.rejected.size(),
      },
    }

    for row in state.batches.all() { summary.add(row.value()) }
    summary
  })
}

fn Summary.add(edit self, batch: Batch) {
  var answers = 0
  for position in 0..batch.tubes.size {
    verdict = verdicts.verdict(batch, position)
    if verdict is :cleared | :carrier { answers += 1 }
    match verdict {
      :testing => @samples.testing += 1
      :cleared => @samples.cleared += 1
      :carrier => @samples.carrier += 1
      :flagged => @samples.flagged += 1
      :inconclusive => @samples.inconclusive += 1
      :rejected => @samples.rejected += 1
    }
  }

  tests = batch.jobs.count(job => job.outcome() is not none)
  @flagged_pools += batch.jobs.count(job => verdicts.is_flagged(batch, job))
  @tests_run += tests

  // Without pooling, each answer would have taken a test. An unfinished batch's cost isn't known.
  if batch.is_finished() { @tests_saved += answers - tests }
}
