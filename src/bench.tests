// Steps for tests that work on one batch, with no server.
import ./batch { Batch, Outcome, Stamp, Tube }
import ./lab { Assay, Microliters }

pub const assay = Assay { dilution_limit: 128, pooled_draw_ul: 10, individual_draw_ul: 50 }

pub fn stamp(by: Str) -> Stamp { Stamp { by, at: Moment.epoch() } }

pub fn batch_of(volumes: [Microliters]) -> Batch {
  var tubes = List<Tube>()
  for i, volume_ul in volumes { tubes.push(Tube { label: "{i}", volume_ul }) }
  Batch(assay, tubes)
}

pub fn run_job(edit batch: Batch, number: Size, outcome: Outcome) {
  batch.hand_out(number, stamp("tess"))
  batch.report(number, outcome, stamp("tess"))
}

// Reports the first open job for each of "+", "-" and "?". A digit rejects the tube at that
// position.
pub fn after(volumes: [Microliters], outcomes: Str) -> Batch {
  var batch = batch_of(volumes)
  for sign in outcomes.bytes {
    if sign.to_digit(10) is some(position) {
      batch.reject(Size(position), :lost)
      continue
    }

    number = batch.jobs.find_where(job => job.stage is :open) else panic("no job is open")
    run_job(edit batch, number, match sign {
      '+' => :positive
      '-' => :negative
      else => :unclear
    })
  }

  batch
}
