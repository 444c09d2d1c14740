// What the veterinarian knows about the trait and the lab.
import json { Json }

pub type Microliters = Int where 1 <= it <= 1_000_000
pub type Measured = Int where 0 <= it <= 1_000_000  // A tube can arrive empty.
pub type PoolSize = Int where 1 <= it <= 128

pub type Fraction = Decimal(6)

// The share of animals that are expected to be carriers.
pub type Rate = Fraction where 0 < it <= 1

// What the lab's test can do, and how much it takes from each sample.
pub data Assay is Json {
  dilution_limit: PoolSize,
  pooled_draw_ul: Microliters,
  individual_draw_ul: Microliters,
}

pub fn Assay.has_same_draws(self, other: Assay) -> Bool {
  @pooled_draw_ul == other.pooled_draw_ul and @individual_draw_ul == other.individual_draw_ul
}

// With `check_in`, a new sample is only pooled once the lab has checked its tube in.
pub data Settings is Json { expected_rate: Rate, assay: Assay, check_in: Bool = false }

// The pool size within the dilution limit that's expected to take the fewest tests for each animal.
// It's 1 if the trait is too common for pooling to pay.
pub fn Settings.pool_size(self) -> PoolSize {
  claim result <= @assay.dilution_limit

  rate = F64(@expected_rate.units) / 1_000_000.0
  var best: PoolSize = 1, fewest = 1.0
  for size in 2..=@assay.dilution_limit {
    per_animal = (1.0 + expected_follow_ups(size, rate)) / F64(size)
    if per_animal < fewest {
      best = size
      fewest = per_animal
    }
  }

  best
}

// How many tests follow that of a pool, on average, when every positive pool is halved.
// allow(deep-input): It halves a size of at most 128.
fn expected_follow_ups(size: PoolSize, rate: F64) -> F64 {
  claim terminates

  if size == 1 { return 0.0 }
  chance_positive = 1.0 - (1.0 - rate).powi(size)
  half = size / 2
  2.0 * chance_positive + expected_follow_ups(half, rate) + expected_follow_ups(size - half, rate)
}
