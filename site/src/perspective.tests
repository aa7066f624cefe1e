import ./flights { Flight }
import ./throws { all_throws }

test "no hop leaves the top of the picture, even at the far side of the ring" {
  for throw in all_throws() {
    var flight = Flight(throw, 0)
    while flight.verdict() is none {
      _ = flight.advance(0.1)
      place = flight.place()
      far_side = Camera { turned: place.along + 6.0 }

      // A ball is drawn above its place, and reaches up by 21.
      expect far_side.project(place, radius: lane_of(throw)).y > 21.0
    }
  }
}

test "the balls of a handful don't hide each other" (throw: Throw) {
  lanes = (throw.neighbors() + [throw]).map(lane_of)
  expect lanes.all(
    lane => inner_radius < lane < outer_radius and lanes.count(it => it == lane) == 1
  )
}
