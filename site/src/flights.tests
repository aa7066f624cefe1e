import ./gait { Gait }
import ./samples { canter, trip, walk }

test "a gait is kept back until the ball has made its last jump, and then the ball goes on" {
  var flight = Flight(canter, 0)
  expect flight.advance(18.26).size == 26
  expect flight.verdict() is none
  expect flight.advance(0.01).size == 1
  expect flight.verdict() == :settled(Gait([2, 2, 3]))
  expect flight.advance(1000.0).all(touch => not touch.is_stumble)
  expect flight.jumps().size == 27 and flight.earlier_arcs.size <= 4
}

test "a ball that trips touches each tread on its way, and then falls" {
  var flight = Flight(trip, 5)
  expect flight.advance(2.26).map(touch => touch.tread) == [7, 9, 11]
  expect flight.verdict() is none
  expect flight.advance(0.01).map(touch => touch.is_stumble) == [true]
  expect flight.verdict() == :stumbled(:riser)
  expect flight.advance(5.0).is_empty() and flight.fallen() == 1.0
  expect (flight.place().along - 14.0).abs() < 0.000001
}

test "a touch says how long ago it was" {
  var flight = Flight(walk, 0, delay: 1.0)
  expect not flight.has_started() and flight.trail(8).is_empty()
  expect (flight.advance(8.0)[9].seconds_ago - 0.081).abs() < 0.001
}

test "the treads that are heard are the jumps that are judged, at any frame rate" (
  throw: Throw,
  frame: u8,
) {
  var flight = Flight(throw, 0)
  var treads: List<Int> = [0]
  while flight.verdict() is none {
    for touch in flight.advance(0.02 + F64(frame) / 100.0) {
      if not touch.is_stumble { treads.push(touch.tread) }
    }
  }

  expect flight.jumps() == Trial(throw).jumps
  for i, jump in flight.jumps() { expect treads[i + 1] - treads[i] == jump }
}
