// What the listener chooses. A throw is a few whole numbers, so it can be repeated exactly.
import json { Json }

// A ball keeps `bounce` of its speed at a landing. A tread is a springboard that's fixed at its
// back, so it adds the most at its nose. Kicks are in risers a second.
//
// The numbers were searched for, so that a gait that has been declared never falls apart. Most
// nearby values lose that, and trials.tests would say so.
pub table Ball | label: Str | bounce: F64 | nose_kick: F64 | back_kick: F64 {
  wood         | "Wood"     | 0.68        | 37.5           | 26.0
  rubber       | "Rubber"   | 0.72        | 39.5           | 27.0
  glass        | "Glass"    | 0.8         | 40.0           | 19.5
}

pub const most_push = 48
pub const most_lift = 30

// How hard the ball is thrown along the stair, and how hard upward.
pub type Push = Int where 1 <= it <= most_push
pub type Lift = Int where 1 <= it <= most_lift

pub data Throw { ball: Ball, push: Push, lift: Lift }
pub Throw is Json

pub fn Throw.label(self) -> Text { "{@ball.label}, push {@push}, lift {@lift}" }

// The throws that are next to this one on the map.
pub fn Throw.neighbors(self) -> List<Throw> {
  var throws = List<Throw>()
  for push in @push - 1..=@push + 1 {
    for lift in @lift - 1..=@lift + 1 {
      throw = Throw {
        ball: @ball,
        push: Push.of(push) else continue,
        lift: Lift.of(lift) else continue,
      }

      if throw != self { throws.push(throw) }
    }
  }

  throws
}

pub fn all_throws() -> List<Throw> {
  var throws = List<Throw>()
  for ball in Ball.all {
    for push in 1..=most_push {
      for lift in 1..=most_lift { throws.push(Throw { ball, push, lift }) }
    }
  }

  throws
}
