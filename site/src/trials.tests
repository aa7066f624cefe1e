import ./hops { Hop }
import ./throws { Ball, all_throws }

test "every throw reaches a verdict, and with each ball most of them stumble" {
  ball = each(Ball.wood, Ball.rubber, Ball.glass)
  trials = all_throws().filter(throw => throw.ball == ball).map(throw => Trial(throw))
  settled = trials.count(trial => trial.gait() is not none)
  expect trials.size == 1440
  expect 0 < settled < 720
  expect trials.all(trial => trial.jumps.size < most_hops / 2)
}

test "no throw overshoots" {
  expect all_throws().all(throw => Trial(throw).verdict != :stumbled(:overshoot))
}

// Once a hop comes round again to the last bit, all that followed it has to come round forever.
fn keeps_step_forever(throw: Throw, trial: Trial, gait: Gait) -> Bool {
  var hop = first_hop(throw)
  var jumps = List<Jump>()
  var remembered: Hop? = none
  for made in 0..5000 {
    :lands(jump, next) = hop.ending().outcome else return false
    if made >= trial.jumps.size {
      if jump != jumps[made - gait.jumps.size] { return false }
      if made % gait.jumps.size == 0 and remembered == hop { return true }
      if made % (120 * gait.jumps.size) == 0 { remembered = hop }
    }

    jumps.push(jump)
    hop = next
  }

  false
}

test "every gait that any throw declares goes on forever" {
  for throw in all_throws() {
    trial = Trial(throw)
    if trial.gait() is some(gait) { expect keeps_step_forever(throw, trial, gait) }
  }
}

// These answers came from a separate program, written in C.
test "known throws" {
  expect Trial(Throw { ball: :rubber, push: 10, lift: 26 }).gait() == Gait([2])
  expect all_throws().count(throw => Trial(throw).gait() is not none) == 520 + 414 + 484
  expect all_throws().count(throw => Trial(throw).gait() == Gait([2, 2, 3])) == 6 + 5 + 4
}
