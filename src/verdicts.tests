import ./batch { Outcome }
import ./bench { after, batch_of, run_job }
import ./lab { Microliters }

fn all_verdicts(batch: Batch) -> List<Verdict> {
  List.filled_by(batch.tubes.size, position => verdict(batch, position))
}

fn verdicts_after(size: Size, outcomes: Str) -> Text {
  volumes = List.filled<Microliters>(size, 500)
  all_verdicts(after(volumes, outcomes)).map(each => each.name).join(" ")
}

test verdicts_after {
  1, "+"       => "carrier"
  1, "-"       => "cleared"
  1, "?"       => "testing"
  1, "??"      => "inconclusive"
  2, "-"       => "cleared cleared"
  2, "+"       => "testing testing"
  2, "+-+"     => "cleared carrier"
  2, "+++"     => "carrier carrier"
  2, "??--"    => "cleared cleared"

  // Nobody is named by elimination, or cleared while their pool may be flagged.
  2, "+-"      => "testing testing"
  2, "+--"     => "flagged flagged"
  4, "+--"     => "flagged flagged flagged flagged"

  // An unclear part explains nothing.
  2, "+-??"    => "flagged flagged"
  2, "++??"    => "carrier inconclusive"
  4, "+-??--"  => "flagged flagged flagged flagged"
  4, "+-??-+"  => "cleared cleared cleared carrier"

  // A flag stays with the pool that has no positive part.
  4, "+-+"     => "cleared cleared testing testing"
  4, "+-+--"   => "cleared cleared flagged flagged"
  4, "+++-+--" => "cleared carrier flagged flagged"

  // A rejected tube explains nothing, and stays rejected whatever comes of its pool.
  1, "?0"      => "rejected"
  2, "0-"      => "rejected cleared"
  2, "0+"      => "rejected carrier"
  2, "+0"      => "rejected testing"
  2, "+0+"     => "rejected carrier"
  2, "+0-"     => "rejected flagged"
  2, "+-1"     => "flagged rejected"
  2, "+01"     => "rejected rejected"
  4, "+-+23"   => "cleared cleared rejected rejected"
}

// These run out at different steps.
type Volume = Int where 60 <= it <= 130
type Volumes = List<Volume> where 1 <= it.size <= 12

fn unfinished(batch: Batch) -> List<Size> {
  List.filled_by<Size>(batch.jobs.size, number => number)
    .filter(number => batch.jobs[number].is_unfinished())
}

test "a lab that makes no mistakes finds just the carriers" (volumes: Volumes, carriers: u16) {
  var batch = batch_of(volumes.map<Microliters>(volume => volume))
  is_carrier = List.filled_by(volumes.size, position => ((carriers >> position) & 1) == 1)
  while unfinished(batch).last() is some(number) {
    span = batch.jobs[number].span
    run_job(
      edit batch,
      number,
      if is_carrier[span.from..span.to].has(true) { :positive } else { :negative },
    )
  }

  expect all_verdicts(batch)
    == is_carrier.map<Verdict>(is_one => if is_one { :carrier } else { :cleared })
}

// Tries every outcome of every job, and every rejection, in every order, from here on.
// allow(may-not-terminate): It's a test that a batch's jobs run out.
fn explore(batch: Batch) {
  before = all_verdicts(batch)
  numbers = unfinished(batch)
  expect before.has(:testing) == not numbers.is_empty()

  var steps = List<Batch>()
  for number in numbers {
    for outcome in Outcome.all {
      var next = copy batch
      run_job(edit next, number, outcome)
      steps.push(next)
    }

    for position in batch.jobs[number].span.from..batch.jobs[number].span.to {
      var next = copy batch
      next.reject(position, :lost)
      expect verdict(next, position) == :rejected
      expect all_verdicts(next).count(each => each == :rejected)
        == before.count(each => each == :rejected) + 1
      steps.push(next)
    }
  }

  for next in steps {
    for position, given in before {
      if given != :testing { expect verdict(next, position) == given }
    }

    explore(next)
  }
}

test "whatever the lab reports or rejects, every sample gets a verdict, and keeps it" {
  explore(batch_of([each(60, 500), each(70, 500), 500]))
}
