import ./bench { after, assay, batch_of, run_job, stamp }

// Lists the jobs that are left, each as its tubes' labels.
fn jobs_after(volumes: [Microliters], outcomes: Str) -> Text {
  batch = after(volumes, outcomes)
  batch.jobs
    .filter(job => job.is_unfinished())
    .map(job => batch.tubes[job.span.from..job.span.to].map(tube => tube.label).join(""))
    .join(" ")
}

test jobs_after {
  [500, 500, 500, 500], ""    => "0123"
  [500, 500, 500, 500], "-"   => ""
  [500, 500, 500, 500], "+"   => "01 23"
  [500, 500, 500, 500], "+-+" => "2 3"
  [500, 500, 500], "+"        => "0 12"
  [500], "+"                  => ""

  // An unclear test is repeated once, and then a pool is split.
  [500, 500, 500, 500], "?"   => "0123"
  [500, 500, 500, 500], "??"  => "01 23"
  [100], "?"                  => "0"
  [500], "??"                 => ""

  // A pool takes 10 µL from each tube, and 50 have to stay.
  [70, 70, 70, 70], "+"       => "01 23"
  [69, 69, 69, 69], "+"       => "0 1 2 3"
  [69, 70, 70, 70, 70], "+"   => "12 34 0"
  [70, 69], "?"               => "0 1"
  [70, 70, 70, 70], "?+"      => "0 1 2 3"
  [99], "?"                   => ""

  // A rejected tube's neighbors carry on, and keep the share that wasn't drawn.
  [500, 500, 500, 500], "0"   => "123"
  [500, 500, 500, 500], "1"   => "0 23"
  [500, 500, 500, 500], "3"   => "012"
  [500, 500, 500, 500], "+2"  => "01 3"
  [500, 500, 500, 500], "?0?" => "123"
  [500], "0"                  => ""
  [500], "?0"                 => ""
  [60, 60, 60, 60], "01"      => "23"
  [70, 70, 70, 70], "0+"      => "1 23"
}

test "a batch goes by the measured volumes, whether they're more or less than were registered" {
  (volume_ul, measured_ul, sizes) =
    each<(Microliters, Measured, Text)>((500, 69, "1 1 1 1"), (50, 70, "2 2"))
  var batch = Batch(assay, List.filled_by(4, i => Tube { label: "{i}", volume_ul, measured_ul }))
  run_job(edit batch, 0, :positive)
  expect batch.jobs[1..].map(job => "{job.span.size()}").join(" ") == sizes
}

test "the tube that was measured as the emptiest goes last" {
  leaked = Tube { label: "leaked", volume_ul: 900, measured_ul: 60 }
  expect Batch(assay, [leaked, Tube { label: "whole", volume_ul: 500 }]).tubes[1] == leaked
}

// Lists the sizes of the jobs that take the place of one pool.
fn sizes_within(size: Size, limit: PoolSize) -> Text {
  var batch = batch_of(List.filled<Microliters>(size, 60))
  batch.lower_limit(limit)
  batch.jobs.filter(job => job.is_unfinished()).map(job => "{job.span.size()}").join(" ")
}

test sizes_within {
  8, 8     => "8"
  8, 7     => "4 4"
  8, 3     => "2 2 2 2"
  7, 3     => "3 2 2"
  5, 2     => "2 1 2"
  3, 1     => "1 1 1"
  128, 127 => "64 64"
}

test "a job is claimed once, and reported once, by whoever claimed it" {
  var batch = batch_of([500, 500])
  expect batch.report(0, :negative, stamp("tess")) fails :not_claimed
  batch.hand_out(0, stamp("tess"))
  expect batch.hand_out(0, stamp("tom")) fails :already_claimed
  expect batch.report(0, :negative, stamp("tom")) fails :not_yours
  batch.report(0, :positive, stamp("tess"))
  expect batch.report(0, :negative, stamp("tess")) fails :already_reported
  expect batch.hand_out(0, stamp("tom")) fails :already_reported
}

test "a tube can only be rejected while its job is open" {
  var batch = after([500, 500, 500, 500], "+-")
  batch.hand_out(2, stamp("tess"))
  before = copy batch
  expect batch.reject(0, :lost) fails :too_late
  expect batch.reject(3, :lost) fails :already_claimed
  expect batch == before

  batch.release(2, "tess")
  batch.reject(3, :damaged)
  expect batch.reject(3, :lost) fails :too_late
  expect batch.mishap_at(3) == :damaged and batch.mishap_at(2) is none
}
