// The state of everything that moves, and the clock that moves it.
import ./flights { Flight }
import ./stair { Stair }
import ./throws { Throw }

pub var stair = Stair()
pub var demo = Flight(Throw { ball: :rubber, push: 15, lift: 20 }, -2)

task animate {
  var last_frame = await Window.next_frame()
  loop {
    now = await Window.next_frame()

    // A hidden tab gets no frames, and picks up where it left off.
    advance(min(now - last_frame, 250.0) / 1000.0)
    last_frame = now
  }
}

fn advance(seconds: F64) {
  @stair.advance(seconds)
  for touch in @demo.advance(seconds) { @stair.strike(touch.tread) }
}
