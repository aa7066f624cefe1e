// One ball on the stair, as time passes. Its verdict is known from the start, but is kept back
// until the ball has made every hop that leads to it.
import ./gait { Gait, Jump }
import ./hops { Hop, first_hop, hop_after, jump_after }
import ./repeats { has_earned, repeats_needed }
import ./throws { Ball, Throw }
import ./trials { Trial, Verdict }

// How long the trail behind a ball is, and how long a ball that has stumbled takes to fall away.
const trail_seconds = 1.6
const fall_seconds = 1.2

// A point over the straightened stair, in treads along it and risers up.
pub data Place { along: F64, height: F64 }

// A ball met the stair, at some time since the last frame.
pub data Touch { ball: Ball, tread: Int, seconds_ago: F64, is_stumble: Bool }

// A hop that left `tread` when its flight's clock read `began`.
data Arc { hop: Hop, tread: Int, began: F64 }

fn Arc.place_at(self, clock: F64) -> Place {
  seconds = clock - @began
  Place {
    along: F64(@tread) + @hop.distance_at(seconds),
    height: F64(@tread) + @hop.height_at(seconds),
  }
}

// A try is thrown to hear a piece's part, and isn't a throw of the listener's own.
pub type Flight {
  pub readonly throw: Throw,
  pub readonly is_try: Bool = false,
  trial: Trial,
  arc: Arc,
  earlier_arcs: List<Arc> = [],
  landings: Size = 0,
  clock: F64,
  stumbled_at: F64? = none,
  left_at: F64? = none,
}
  claim @trial == Trial(@throw)
  // The ball that's drawn makes the hops that were judged, and counts one landing for each.
  claim identical(hop_after(@throw, @landings), some(@arc.hop))
  claim every made in 0..@trial.jumps.size { jump_after(@throw, made) == @trial.jumps[made] }
  claim if @stumbled_at is not none { jump_after(@throw, @landings) is none }
  // Only a ball that has its verdict fades out.
  claim if @left_at is not none and @stumbled_at is none {
    @trial.verdict is :settled(_) and @landings >= @trial.jumps.size
  }

// The ball leaves the middle of `tread` after `delay` seconds.
pub fn Flight.new(throw: Throw, tread: Int, delay: F64 = 0.0, is_try: Bool = false) -> Flight {
  arc = Arc { hop: first_hop(throw), tread, began: 0.0 }
  Flight { throw, is_try, trial: Trial(throw), arc, clock: -delay }
}

// The same, but without the hops that came before the eight rounds that declared the gait.
pub fn Flight.in_gait(throw: Throw, tread: Int, delay: F64 = 0.0) -> Flight {
  claim result.throw == throw and result.arc.tread == tread
  claim Trial(throw).gait() is some(declared)
    and result.landings + 8 * declared.jumps.size == Trial(throw).jumps.size

  trial = Trial(throw)
  gait = trial.gait() else panic("only a throw that settles has a gait to be in")
  landings = trial.jumps.size - repeats_needed * gait.jumps.size
  var hop = first_hop(throw)
  for _ in 0..landings {
    :lands(_, next) = hop.ending().outcome else panic("a ball that settles doesn't stumble first")
    hop = next
  }

  Flight { throw, trial, arc: Arc { hop, tread, began: 0.0 }, landings, clock: -delay }
}

spec fn are_heard(touches: [Touch], before: Flight, after: Flight) -> Bool {
  stumbles = if after.has_stumbled() and not before.has_stumbled() { 1 } else { 0 }
  touches.size == after.landings - before.landings + stumbles
    and after.arc.tread == (touches.last()?.tread else before.arc.tread)
    and every i in 0..touches.size {
      jump = jump_after(before.throw, before.landings + i)
      from = if i == 0 { before.arc.tread } else { touches[i - 1].tread }
      touches[i].is_stumble == (jump is none) and touches[i].tread == from + (jump else 0)
    }
}

pub fn Flight.advance(edit self, seconds: F64) -> List<Touch> {
  // Each hop that ends is heard once, on the tread that its jump leads to.
  claim are_heard(result, old self, self)
  claim @throw == old @throw and if (old self).verdict() is some(given) { @verdict() == given }

  @clock += seconds
  var touches = List<Touch>()
  while @stumbled_at is none {
    // The touches so far account for the hops so far.
    invariant @throw == old @throw and are_heard(touches, old self, self)
    invariant @landings >= old @landings and if (old self).has_stumbled() { @has_stumbled() }

    ending = @arc.hop.ending()
    ended = @arc.began + ending.seconds
    if @clock < ended { break }

    match ending.outcome {
      :lands(jump, next) => @begin(Arc { hop: next, tread: @arc.tread + jump, began: ended })
      :stumbles(_) => @stumbled_at = ended
    }

    touches.push(Touch {
      ball: @throw.ball,
      tread: @arc.tread,
      seconds_ago: @clock - ended,
      is_stumble: @stumbled_at is not none,
    })
  }

  touches
}

fn Flight.begin(edit self, arc: Arc) {
  proved require not @has_stumbled() and identical(hop_after(@throw, @landings + 1), some(arc.hop))

  @earlier_arcs.retain(it => it.began + it.hop.ending().seconds > arc.began - trail_seconds)
  @earlier_arcs.push(replace(edit @arc, arc))
  @landings += 1
}

// The jumps that have been made so far, as far as the verdict.
pub fn Flight.jumps(self) -> [Jump] { @trial.jumps[..min(@landings, @trial.jumps.size)] }

pub fn Flight.verdict(self) -> Verdict? {
  // A gait isn't announced until its eight repeats have been played out.
  claim if result is some(:settled(gait)) { has_earned(@jumps(), gait) }
  claim if result is some(:settled(_)) { @landings >= Trial(@throw).jumps.size }
  claim if result is some(verdict) { verdict == Trial(@throw).verdict }

  // Nor is a verdict held back any longer than that.
  claim if @has_stumbled() { result is not none }
  claim if @trial.verdict is :settled(_) and @landings >= @trial.jumps.size { result is not none }

  is_due = match @trial.verdict {
    :settled(_) => @landings >= @trial.jumps.size
    :stumbled(_) => @has_stumbled()
  }

  if is_due { @trial.verdict } else { none }
}

pub fn Flight.gait(self) -> Gait? {
  if @verdict() is some(:settled(gait)) { gait } else { none }
}

pub fn Flight.has_started(self) -> Bool { @clock >= 0.0 }

pub fn Flight.has_stumbled(self) -> Bool { @stumbled_at is not none }

// This goes from 0 at a stumble to 1 when the ball is out of sight.
pub fn Flight.fallen(self) -> F64 {
  stumbled_at = @stumbled_at else return 0.0
  min((@clock - stumbled_at) / fall_seconds, 1.0)
}

// Starts to fade the ball out, if nothing has yet.
pub fn Flight.leave(edit self) {
  proved require @verdict() is not none

  @left_at = @left_at else @clock
}

pub fn Flight.opacity(self) -> F64 {
  since = @stumbled_at else @left_at else return 1.0
  faded = min((@clock - since) / fall_seconds, 1.0)
  1.0 - faded * faded
}

pub fn Flight.is_gone(self) -> Bool {
  claim if result { @verdict() is not none }

  @opacity() <= 0.0
}

// Where the ball is, or where it stumbled.
pub fn Flight.place(self) -> Place { @arc.place_at(@stumbled_at else @clock) }

// Where the ball has been lately, oldest first. Each landing is among these places, so that a line
// through them meets the treads.
pub fn Flight.trail(self, points_per_hop: Int) -> List<Place> {
  var places = List<Place>()
  for arc in @earlier_arcs + [@arc] {
    from = max(arc.began, @clock - trail_seconds)
    to = min(arc.began + arc.hop.ending().seconds, @clock)
    if from >= to { continue }

    for step in 0..=points_per_hop {
      places.push(arc.place_at(from + (to - from) * F64(step) / F64(points_per_hop)))
    }
  }

  places
}
