// What a gait is, and when two lists of jumps are the same one.

// Six treads are half an octave, which the ear could take for a fall as easily as for a rise.
pub const longest_jump = 5

// How many treads one hop climbs.
pub type Jump = u8 where 1 <= it <= longest_jump

// The same loop of jumps, begun at another point.
spec fn rotated(jumps: [Jump], start: Int) -> [Jump] { jumps[start..] + jumps[..start] }

pub spec fn is_same_loop(a: [Jump], b: [Jump]) -> Bool {
  any start in 0..a.size { rotated(a, start) == b }
}

// A loop of jumps. It's kept in the rotation that sorts first, so that `==` ignores where the loop
// was begun.
pub type Gait { pub readonly jumps: List<Jump> }
  claim @jumps.size > 0

pub fn Gait.new(jumps: [Jump]) -> Gait {
  require jumps.size > 0
  claim is_same_loop(jumps, result.jumps)
  claim every start in 0..jumps.size { result.jumps <= rotated(jumps, start) }

  var best: List<Jump> = jumps
  for start in 1..jumps.size {
    candidate = jumps[start..] + jumps[..start]
    if candidate < best { best = candidate }
  }

  Gait { jumps: best }
}

// Two lists are one gait exactly when they differ only in their starting point.
pub proof fn starting_point_is_ignored(a: [Jump], b: [Jump]) {
  require a.size > 0 and b.size > 0
  claim (Gait(a) == Gait(b)) == is_same_loop(a, b)

  (first, second) = (Gait(a).jumps, Gait(b).jumps)
  if first == second {
    // A rotation leads from a to the gait, and another from there to b.
    same_loop_both_ways(b, second)

    // Together they make one rotation from a to b.
    same_loop_carries_over(a, first, b)
  }

  if is_same_loop(a, b) {
    // Each gait is a rotation of the other's list too, so neither sorts before the other.
    same_loop_both_ways(a, b)
    same_loop_carries_over(a, b, second)
    same_loop_carries_over(b, a, first)
    prove first <= second and second <= first
  }
}

proof fn same_loop_both_ways(a: [Jump], b: [Jump]) {
  require is_same_loop(a, b)
  claim is_same_loop(b, a)

  prove every start in 0..a.size {
    if rotated(a, start) == b { is_same_loop(b, a) }
  } by {
    if rotated(a, start) == b {
      prove rotated(b, if start == 0 { 0 } else { a.size - start }) == a
    }
  }
}

proof fn same_loop_carries_over(a: [Jump], b: [Jump], c: [Jump]) {
  require is_same_loop(a, b) and is_same_loop(b, c)
  claim is_same_loop(a, c)

  prove every i in 0..a.size {
    every j in 0..a.size { is_same_loop(a, rotated(rotated(a, i), j)) }
  } by {
    if i + j < a.size {
      prove rotated(a, i + j) == rotated(rotated(a, i), j)
    } else {
      prove rotated(a, i + j - a.size) == rotated(rotated(a, i), j)
    }
  }
}

// The gait as someone would say it, such as "short, short, long".
pub fn Gait.rhythm(self) -> Text {
  (shortest, longest) = (@jumps.min(), @jumps.max())
  if shortest == longest { return "even" }

  @jumps.map(jump => word_for(jump == shortest, jump == longest)).join(", ")
}

// No gait in the guide has jumps of three sizes, so the page never says "medium". It's here because
// any list of jumps can be a Gait.
table word_for(is_shortest: Bool, is_longest: Bool) -> Str {
  true | _    => "short"
  _    | true => "long"
  _    | _    => "medium"
}

// Jumps as they're written on the page, such as "2·2·3".
pub fn spell(jumps: [Jump]) -> Text { jumps.map(jump => "{jump}").join("·") }
