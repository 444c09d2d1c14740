// What the veterinarian knows about the trait and the lab.
import json { Json }

pub type Microliters = Int where 1 <= it <= 1_000_000
pub type PoolSize = Int where 1 <= it <= 128

pub type Fraction = Decimal(6)

// The share of animals that are expected to be carriers.
pub type Rate = Fraction where 0 < it <= 1

// What the lab's test can do, and how much it takes from each sample.
pub data Assay is Json {
  dilution_limit: PoolSize,
  pooled_draw_ul: Microliters,
  individual_draw_ul: Microliters,
}

pub data Settings is Json { expected_rate: Rate, assay: Assay }
