import ./collection { Collection }
import ./samples { canter, walk }
import ./throws { all_throws }

test "a ball that joins late climbs a fifth above the first, and stays there" {
  finds = Collection([canter, walk]).finds
  var chorus = Chorus()
  chorus.join(finds[0], 3)
  _ = chorus.advance(1.1)
  chorus.join(finds[1], 99)
  chorus.join(finds[1], 99)
  expect chorus.members.size == 2
  for _ in 0..100 {
    _ = chorus.advance(7.3)
    gap = chorus.members[1].flight.place().along - chorus.members[0].flight.place().along
    expect (gap - 7.0).abs() < 0.0001
  }
}

test "every gait can play at once without a stumble, and a seat that's left is filled again" {
  finds = Collection(all_throws()).finds
  var chorus = Chorus()
  for find in finds { chorus.join(find, 0) }
  expect chorus.advance(100.0).all(touch => not touch.is_stumble and touch.seconds_ago <= 100.0)
  chorus.remove(finds[2].gait)
  expect chorus.members.size == 20
  chorus.join(finds[2], 0)
  expect chorus.members[20].seat == 4
}
