// The state of everything that moves, and the clock that moves it.
import ./aim { opening_throw }
import ./flights { Flight }
import ./hunt { Hunt }
import ./stair { Stair }
import ./throws { Throw }

// How many of the stair's seconds pass in one of the listener's.
const tempo = 1.5

pub var stair = Stair()
pub var hunt = Hunt()

// Until the first throw, a ball that counts for nothing shows what the stair is for.
pub var demo: Flight? = Flight(opening_throw, Stair().throwing_tread())

pub fn launch(throw: Throw) {
  @demo = none
  @hunt.launch(throw, @stair.throwing_tread())
}

task animate {
  var last_frame = await Window.next_frame()
  loop {
    now = await Window.next_frame()

    // A hidden tab gets no frames, and picks up where it left off.
    advance(tempo * min(now - last_frame, 250.0) / 1000.0)
    last_frame = now
  }
}

fn advance(seconds: F64) {
  @stair.advance(seconds)
  if edit @demo is some(flight) {
    for touch in flight.advance(seconds) { @stair.strike(touch.tread) }
  }

  news = @hunt.advance(seconds)
  for touch in news.other_touches + news.followed_touches {
    if not touch.is_stumble { @stair.strike(touch.tread) }
  }
}
