// The throw that the listener is setting up.
import ./throws { Ball, Lift, Push, Throw }

// A newcomer's first throw settles into short, short, long, which shows them what to hunt for.
pub const opening_throw = Throw { ball: :rubber, push: 15, lift: 20 }

pub var throw = opening_throw

pub fn set(chosen: Throw) { @throw = chosen }

pub fn set_ball(ball: Ball) { @throw.ball = ball }

pub fn set_push(push: Push) { @throw.push = push }

pub fn set_lift(lift: Lift) { @throw.lift = lift }
