// Steps for tests that work on one batch, with no server.
import ./batch { Batch, Outcome, Stamp, Tube }
import ./lab { Assay, Microliters }

pub const assay = Assay { dilution_limit: 128, pooled_draw_ul: 10, individual_draw_ul: 50 }

pub fn stamp(by: Str) -> Stamp { Stamp { by, at: Moment.epoch() } }

pub fn batch_of(volumes: [Microliters]) -> Batch {
  var tubes = List<Tube>()
  for i, volume_ul in volumes { tubes.push(Tube { label: "{i}", volume_ul }) }
  Batch(assay, tubes)
}

pub fn run_job(edit batch: Batch, number: Size, outcome: Outcome) {
  batch.hand_out(number, stamp("tess"))
  batch.report(number, outcome, stamp("tess"))
}

// Reports a batch's jobs in order, one for each of "+", "-" and "?".
pub fn after(volumes: [Microliters], outcomes: Str) -> Batch {
  var batch = batch_of(volumes)
  for number, sign in outcomes.bytes {
    run_job(edit batch, number, match sign {
      '+' => :positive
      '-' => :negative
      else => :unclear
    })
  }

  batch
}
