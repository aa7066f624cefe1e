// Follows a throw to its verdict.
import ./gait { Gait, Jump }
import ./hops { Stumble, first_hop, hop_after, jump_after }
import ./repeats { declare, has_earned }
import ./throws { Throw }

// No throw needs half as many hops as this, which a test checks by trying them all.
const most_hops = 200

pub type Verdict = settled(Gait) | stumbled(Stumble)

// A throw's jumps, up to the moment of its verdict.
pub type Trial { pub readonly jumps: List<Jump>, pub readonly verdict: Verdict }
  claim if @verdict is :settled(gait) { has_earned(@jumps, gait) }

pub fn Trial.new(throw: Throw) -> Trial {
  // The jumps that are judged are the ball's own, and it's only said to stumble where it does.
  claim every made in 0..result.jumps.size { jump_after(throw, made) == result.jumps[made] }
  claim if result.verdict is :stumbled(_) { jump_after(throw, result.jumps.size) is none }
  claim result.gait() == declare(result.jumps)

  // The verdict is never late: there weren't eight repeats of anything before it.
  claim every made in 1..result.jumps.size { declare(result.jumps[..made]) is none }

  var hop = first_hop(throw)
  var jumps = List<Jump>()
  for _ in 0..most_hops {
    invariant identical(hop_after(throw, jumps.size), some(hop))

    match hop.ending().outcome {
      :stumbles(stumble) => return Trial { jumps, verdict: :stumbled(stumble) }
      :lands(jump, next) => {
        jumps.push(jump)
        hop = next
      }
    }

    if declare(jumps) is some(gait) { return Trial { jumps, verdict: :settled(gait) } }
  }

  panic("every throw settles or stumbles")
}

pub fn Trial.gait(self) -> Gait? {
  if @verdict is :settled(gait) { gait } else { none }
}
