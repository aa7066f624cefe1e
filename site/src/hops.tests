import ./throws { all_throws }

fn is_near(a: F64, b: F64) -> Bool { (a - b).abs() < 0.000001 }

test "a hop that was worked out by hand" {
  // Two risers up, 66² - 2 × 280 × 2 = 3236, so the ball comes down at 56.885851.
  ending = Hop { ball: :rubber, spot: 0.5, pace: 4.0, upward: 66.0 }.ending()
  :lands(jump, next) = ending.outcome else panic("it should land")
  expect jump == 2
  expect is_near(ending.seconds, 0.438878)
  expect is_near(next.spot, 0.255512)
  expect (next.upward - (0.72 * 56.885851 + 39.5 - 12.5 * 0.255512)).abs() < 0.0001
}

test "the three ways to stumble" {
  hop = Hop { ball: :wood, spot: 0.5, pace: 4.0, upward: 66.0 }
  expect Hop { ..hop, upward: 20.0 }.ending().outcome == :stumbles(:riser)
  expect Hop { ..hop, pace: 1.0 }.ending().outcome == :stumbles(:stall)
  expect Hop { ..hop, upward: 300.0 }.ending().outcome == :stumbles(:overshoot)
}

// After half a second, this ball is exactly three treads along and two risers up.
test "a ball that arrives in a corner trips, and doesn't bounce on through the stair" {
  ending = first_hop(Throw { ball: :wood, push: 28, lift: 20 }).ending()
  expect ending == Ending { seconds: 0.5, outcome: :stumbles(:riser) }
}

test "a ball stays above the stair until its hop ends, and then touches it" {
  for throw in all_throws() { check_first_hops(throw) }
}

fn check_first_hops(throw: Throw) {
  var hop = first_hop(throw)
  for _ in 0..10 {
    ending = hop.ending()
    for step in 1..50 {
      seconds = ending.seconds * F64(step) / 50.0
      expect hop.height_at(seconds) >= hop.distance_at(seconds).floor()
    }

    (distance, height) = (hop.distance_at(ending.seconds), hop.height_at(ending.seconds))
    match ending.outcome {
      :lands(jump, next) => {
        expect is_near(height, F64(jump)) and is_near(distance, F64(jump) + next.spot)
        expect 0.0 <= next.spot <= 1.0
        hop = next
      }
      :stumbles(stumble) => expect match stumble {
        :riser => is_near(distance, height.floor() + 1.0)
        :stall => is_near(height, 0.0) and distance <= 1.0
        :overshoot => height >= 6.0
      }
    }
  }
}
