import ./samples { Sketch, canter, compose, wood_walk }

fn with_a_rest() -> Piece {
  compose("Rest", 5, [
    Sketch { throw: canter, bars: [1, 3, 4] },
    Sketch { throw: wood_walk, note: 7, bars: [4] },
  ])
}

fn performance_of_rest() -> Performance { Performance(:shelf("rest"), with_a_rest()) }

test "the whole score is played by the end, at any frame rate" (frame: u8) {
  var performance = performance_of_rest(), heard = List<Landing>()
  while performance.bar() is not none { heard += performance.advance(0.01 + F64(frame) / 100.0) }

  expect heard.size == 21 and heard == score_of(with_a_rest())
}

test "a ball is on the stair only during its run, and the piece lasts to its last bar" {
  for bar, balls in [1, 0, 1, 2, 0] {
    for beat in [0.001, 11.999] {
      var performance = performance_of_rest()
      _ = performance.advance((12.0 * F64(bar) + beat) / 3.5)
      expect performance.bar() == bar + 1
      expect performance.players.count(it => it.flight.has_started()) == balls
    }
  }
}

test "a ball is on each note's tread as that note sounds" {
  for landing in score_of(with_a_rest()) {
    var performance = performance_of_rest()
    _ = performance.advance(landing.beat / 3.5)
    tread = F64(landing.tread)
    places = performance.players.map(it => it.flight.place())
    expect places.any(it => it.along.floor() == tread and (it.height - tread).abs() < 0.000001)
  }
}
