// Narrows the search for a gait down to one square of one ball's map.
import ./gait { Gait }
import ./throws { Ball, Throw, all_throws }
import ./trials { Trial }

pub const patch_size = 6

// A square of throws, given by its least push and lift.
pub data Patch { ball: Ball, push: Int, lift: Int }

fn patch_of(throw: Throw) -> Patch {
  Patch {
    ball: throw.ball,
    push: throw.push - (throw.push - 1) % patch_size,
    lift: throw.lift - (throw.lift - 1) % patch_size,
  }
}

pub fn Patch.label(self) -> Text {
  (last_push, last_lift) = (@push + patch_size - 1, @lift + patch_size - 1)
  "{@ball.label}, push {@push} to {last_push}, lift {@lift} to {last_lift}"
}

// The patch in which the most throws settle into this gait.
pub fn best_patch(gait: Gait) -> Patch? {
  patches = all_throws().filter(throw => Trial(throw).gait() == gait).map(patch_of)
  patches.max_by(patch => patches.count(it => it == patch))
}
