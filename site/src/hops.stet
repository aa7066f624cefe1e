// The physics, as seen by someone who rides the stair. To them it's straight and stands still:
// tread n runs from n to n + 1, and is n risers high. Each hop is an exact parabola, so nothing
// depends on the frame rate.
import ./gait { Jump, longest_jump }
import ./throws { Ball, Throw }

// In risers a second, each second.
const gravity = 280.0

// The stair runs downhill under the ball, at this many treads a second.
pub const stair_speed = 1.5

// One arc through the air. It starts at `spot`, which is 0 at its tread's nose and 1 at its back.
// `pace` is in treads a second, and `upward` in risers a second.
pub data Hop { ball: Ball, spot: F64, pace: F64, upward: F64 }

// No throw overshoots, as trials.tests checks. The case is for a hop that would clear the longest
// jump, so that every hop has an ending whatever the numbers here and in throws.stet.
pub table Stumble | label: Str {
  riser           | "Tripped on a riser"
  stall           | "Stalled on one tread"
  overshoot       | "Flew off the curve"
}

pub type Outcome = lands(jump: Jump, next: Hop) | stumbles(Stumble)

// How a hop ends, and how long after it began.
pub data Ending { seconds: F64, outcome: Outcome }

pub fn first_hop(throw: Throw) -> Hop {
  Hop {
    ball: throw.ball,
    spot: 0.5,
    pace: stair_speed + F64(throw.push) / 8.0,
    upward: 44.0 + 1.5 * F64(throw.lift),
  }
}

// How far the ball is past the nose of the tread that it left.
pub fn Hop.distance_at(self, seconds: F64) -> F64 { @spot + @pace * seconds }

// How far the ball is above the tread that it left.
pub fn Hop.height_at(self, seconds: F64) -> F64 {
  @upward * seconds - gravity * seconds * seconds / 2.0
}

// Looks at the ball's height as it reaches the back of each tread in turn. One that arrives
// exactly in the corner has hit the riser, since it would have no room to take off.
pub fn Hop.ending(self) -> Ending {
  claim never panics

  for tread in 0..=longest_jump {
    level = F64(tread)
    seconds = (level + 1.0 - @spot) / @pace
    height = @height_at(seconds)
    if height < level { return @come_down_on(tread) }
    if height < level + 1.0 { return Ending { seconds, outcome: :stumbles(:riser) } }
  }

  Ending { seconds: (F64(longest_jump + 1) - @spot) / @pace, outcome: :stumbles(:overshoot) }
}

fn Hop.come_down_on(self, tread: Int) -> Ending {
  level = F64(tread)
  downward = (@upward * @upward - 2.0 * gravity * level).sqrt()
  seconds = (@upward + downward) / gravity
  jump = Jump.of(tread) else return Ending { seconds, outcome: :stumbles(:stall) }

  spot = @distance_at(seconds) - level
  kick = @ball.nose_kick + (@ball.back_kick - @ball.nose_kick) * spot
  next = Hop { ..self, spot, upward: @ball.bounce * downward + kick }
  Ending { seconds, outcome: :lands(jump, next) }
}

// The hop that a thrown ball makes after this many landings, or none if it has stumbled by then.
pub spec fn hop_after(throw: Throw, landings: Int) -> Hop? {
  if landings <= 0 { return first_hop(throw) }

  before = try hop_after(throw, landings - 1)
  if before.ending().outcome is :lands(_, next) { next } else { none }
}

// How many treads that hop climbs, or none if the ball stumbles.
pub spec fn jump_after(throw: Throw, landings: Int) -> Jump? {
  hop = try hop_after(throw, landings)
  if hop.ending().outcome is :lands(jump, _) { jump } else { none }
}
