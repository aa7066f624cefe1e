// The balls that the listener has thrown. The page follows the latest, and earlier ones carry on
// until they have a verdict, so that throwing again doesn't lose a gait that was nearly there.
import ./flights { Flight, Touch }
import ./throws { Throw }

// To keep the picture smooth, balls that are older than this many carry on unseen and unheard.
const most_in_view = 40

// `companions` has the throws that were made in the same handful as the ball that's followed.
pub type Hunt {
  pub readonly followed: Flight? = none,
  pub readonly others: List<Flight> = [],
  companions: List<Throw> = [],
}
  // A throw only stops waiting for its verdict as time passes.
  claim every method except [advance] {
    every throw: Throw {
      if (old self).awaits(throw) { @awaits(throw) }
    }
  }
  // It only starts waiting when the listener makes it, and never by a try.
  claim every method except [launch] {
    every throw: Throw {
      if @awaits(throw) { (old self).awaits(throw) }
    }
  }

// What happened during one frame. `decided` has the throws that have just had their verdicts,
// apart from tries.
pub data News {
  followed_touches: List<Touch> = [],
  other_touches: List<Touch> = [],
  decided: List<Throw> = [],
}

spec fn waiting(flights: [Flight]) -> [Flight] { flights.filter(it => it.verdict() is none) }

// Whether this ball has yet to report that throw.
spec fn awaits(flight: Flight, throw: Throw) -> Bool {
  flight.throw == throw and not flight.is_try and flight.verdict() is none
}

spec fn Hunt.awaits(self, throw: Throw) -> Bool {
  (@followed is some(flight) and awaits(flight, throw))
    or any other in @others { awaits(other, throw) }
}

pub fn Hunt.new() -> Hunt { Hunt {} }

pub fn Hunt.launch(edit self, throw: Throw, tread: Int, companions: [Throw] = []) {
  claim @awaits(throw) and every companion in companions { @awaits(companion) }
  claim every other: Throw {
    if @awaits(other) {
      (old self).awaits(other) or other == throw or companions.has(other)
    }
  }

  @stop_following()
  @followed = Flight(throw, tread)
  @companions = companions
  for companion in companions { @others.push(Flight(companion, tread)) }
}

// A part's ball is followed like any other, but its verdict isn't reported, so it's never recorded.
pub fn Hunt.try_part(edit self, throw: Throw, tread: Int) {
  // It's that very throw, from its first hop.
  claim @followed is some(flight) and flight.throw == throw and flight.jumps().is_empty()

  @stop_following()
  @followed = Flight(throw, tread, is_try: true)
  @companions = []
}

pub fn Hunt.stop_following(edit self) {
  if @followed.take() is some(flight) { @others.push(flight) }
}

pub fn Hunt.others_in_view(self) -> [Flight] { @others[max(@others.size - most_in_view, 0)..] }

pub fn Hunt.advance(edit self, seconds: F64) -> News {
  // However many balls there are, no throw goes without its verdict.
  claim every throw: Throw {
    if (old self).awaits(throw) { @awaits(throw) or result.decided.has(throw) }
  }

  // Nothing is reported but a throw that was waiting, so a try can't reach the collection.
  claim every throw in result.decided { (old self).awaits(throw) }

  var news = News {}
  if edit @followed is some(flight) {
    news.followed_touches = advance_one(edit flight, seconds, edit news.decided)
  }

  unseen = @others.size - @others_in_view().size
  for at, edit flight in @others {
    touches = advance_one(edit flight, seconds, edit news.decided)
    if at >= unseen { news.other_touches.extend(touches) }
    if flight.verdict() is not none { flight.leave() }
  }

  @follow_a_survivor()
  @thin_out()
  news
}

fn Hunt.follow_a_survivor(edit self) {
  if @followed?.has_stumbled() != true { return }

  at = @others.find_last_where(it => @companions.has(it.throw) and it.verdict() is none) else return
  survivor = @others.remove(at)
  @stop_following()
  @followed = survivor
}

fn Hunt.thin_out(edit self) {
  // Only balls that have their verdicts go, and none of those keeps another out of view.
  claim identical(waiting(@others), waiting(old @others))
  claim @others.size <= 40 or every flight in @others { flight.verdict() is none }
  claim identical(self, Hunt { ..old self, others: @others })

  proof no_waiting_ball_is_gone(@others)
  @others.retain(flight => not flight.is_gone())
  if @others.size <= most_in_view { return }

  @others.retain(flight => flight.verdict() is none)
}

proof fn no_waiting_ball_is_gone(flights: [Flight]) {
  claim identical(waiting(flights.filter(flight => not flight.is_gone())), waiting(flights))

  if flights.size > 0 { no_waiting_ball_is_gone(flights[..flights.size - 1]) }
}

fn advance_one(edit flight: Flight, seconds: F64, edit decided: List<Throw>) -> List<Touch> {
  // A throw is reported in the frame when it gets its verdict, and in no other. A try never is.
  spec was_owed = not (old flight).is_try and (old flight).verdict() is none
  claim decided
    == if was_owed and flight.verdict() is not none {
      old decided + [(old flight).throw]
    } else {
      old decided
    }

  was_open = not flight.is_try and flight.verdict() is none
  touches = flight.advance(seconds)
  if was_open and flight.verdict() is not none { decided.push(flight.throw) }

  touches
}
