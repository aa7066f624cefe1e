// Collected gaits, replayed together. Each is really thrown again, with the throw that it keeps.
//
// Every ball's time is stretched so that all of them climb at one pace. Their rhythms then
// interlock, and the distances between them make a chord that rises forever.
import ./collection { Find }
import ./flights { Flight, Touch }
import ./gait { Gait }
import ./hops { first_hop }
import ./throws { Throw }
import ./trials { Trial }

// In treads a second.
pub const pace = 3.5

// How many treads above the root each ball climbs, in the order they're handed out. The first few
// make a fifth, then a major chord, then a seventh and a ninth.
const seats = [0, 7, 4, 11, 2, 9, 6]

pub type Member { pub readonly gait: Gait, pub readonly flight: Flight, seat: Int }
  claim Trial(@flight.throw).gait() == @gait

// `root` is how far along the stair the chord has climbed.
pub type Chorus { pub readonly members: List<Member> = [], root: F64 = 0.0 }

pub fn Chorus.new() -> Chorus { Chorus {} }

pub fn Chorus.has(self, gait: Gait) -> Bool { @members.any(member => member.gait == gait) }

// The first to join starts at once from `first_tread`, and the rest wait for the next beat.
pub fn Chorus.join(edit self, find: Find, first_tread: Int) {
  if @has(find.gait) { return }
  if @members.is_empty() { @root = F64(first_tread) }

  beat = @root.ceil().to_int() else panic("the chord has climbed a finite way")
  seat =
    seats.min_by(it => @members.count(member => member.seat == it)) else panic("there are seats")
  delay = (F64(beat) - @root) / pace * stretch(find.throw)
  @members.push(Member {
    gait: find.gait,
    flight: Flight(find.throw, beat + seat, delay: delay),
    seat,
  })
}

pub fn Chorus.remove(edit self, gait: Gait) { @members.retain(member => member.gait != gait) }

pub fn Chorus.advance(edit self, seconds: F64) -> List<Touch> {
  @root += pace * seconds
  var touches = List<Touch>()
  for edit member in @members {
    rate = stretch(member.flight.throw)
    for touch in member.flight.advance(seconds * rate) {
      touches.push(Touch { ..touch, seconds_ago: touch.seconds_ago / rate })
    }
  }

  touches
}

// How many of a ball's own seconds pass in one of the chorus's.
pub fn stretch(throw: Throw) -> F64 { pace / first_hop(throw).pace }
