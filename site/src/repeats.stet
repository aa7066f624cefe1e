// Listens to a ball's jumps for a list that repeats, and says when that makes a gait.
import ./gait { Gait, Jump, is_same_loop }

pub const repeats_needed = 8

// The brief's rule: the jumps end with the same `length` jumps, eight times in a row.
pub spec fn ends_with_eight(jumps: [Jump], length: Int) -> Bool {
  end = jumps.size
  0 < 8 * length <= end and every round in 0..8 {
    jumps[end - (round + 1) * length..end - round * length] == jumps[end - length..]
  }
}

pub spec fn has_earned(jumps: [Jump], gait: Gait) -> Bool {
  length = gait.jumps.size
  ends_with_eight(jumps, length) and is_same_loop(jumps[jumps.size - length..], gait.jumps)
}

// How many times in a row the last `length` jumps have been made, up to the number that's needed.
fn count_repeats(jumps: [Jump], length: Int) -> Int {
  require 1 <= length <= jumps.size
  claim (result == 8) == ends_with_eight(jumps, length)

  end = jumps.size
  for round in 0..repeats_needed {
    start = end - (round + 1) * length
    if start < 0 or jumps[start..start + length] != jumps[end - length..] { return round }
  }

  repeats_needed
}

// The gait that these jumps end in, if they end in one.
pub fn declare(jumps: [Jump]) -> Gait? {
  claim if result is some(gait) { has_earned(jumps, gait) }
  claim if result is none {
    every length in 1..=jumps.size { not ends_with_eight(jumps, length) }
  }

  // The shortest list is the one that counts, so 2·2 is never declared in place of 2.
  claim if result is some(gait) {
    every length in 1..gait.jumps.size { not ends_with_eight(jumps, length) }
  }

  for length in 1..=jumps.size / repeats_needed {
    if count_repeats(jumps, length) == repeats_needed { return Gait(jumps[jumps.size - length..]) }
  }

  none
}

// A gait in the making.
pub data Streak { gait: Gait, repeats: Int }

// The repeating list that accounts for the most of the latest jumps, or none if nothing repeats.
pub fn streak(jumps: [Jump]) -> Streak? {
  var best: Streak? = none
  var most_covered = 0
  for length in 1..=jumps.size / 2 {
    repeats = count_repeats(jumps, length)
    if repeats >= 2 and repeats * length > most_covered {
      best = Streak { gait: Gait(jumps[jumps.size - length..]), repeats }
      most_covered = repeats * length
    }
  }

  best
}
