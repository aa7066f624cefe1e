import ./collection { Collection }
import ./samples { canter, walk, walk_landings }
import ./throws { all_throws }

test "a ball that joins late climbs a fifth above the first, and stays there" {
  finds = Collection([canter, walk]).finds
  var chorus = Chorus()
  chorus.join(finds[0], 3)
  _ = chorus.advance(1.1)
  chorus.join(finds[1], 99)
  chorus.join(finds[1], 99)
  expect chorus.members.size == 2
  for _ in 0..100 {
    _ = chorus.advance(7.3)
    gap = chorus.members[1].flight.place().along - chorus.members[0].flight.place().along
    expect (gap - 7.0).abs() < 0.0001
  }
}

test "every gait can play at once without a stumble, and a seat that's left is filled again" {
  finds = Collection(all_throws()).finds
  var chorus = Chorus()
  for find in finds { chorus.join(find, 0) }
  expect chorus.advance(100.0).all(touch => not touch.is_stumble and touch.seconds_ago <= 100.0)
  chorus.remove(finds[2].gait)
  expect chorus.members.size == 20
  chorus.join(finds[2], 0)
  expect chorus.members[20].seat == 4
}

test "a touch says how long ago it was in the chorus's seconds, at any frame rate" (frame: u8) {
  var chorus = Chorus()
  chorus.join(Collection([walk]).finds[0], 0)
  seconds = 0.01 + F64(frame) / 100.0
  var clock = 0.0, times = List<F64>()
  while times.size < 4 {
    clock += seconds
    for touch in chorus.advance(seconds) { times.push(clock - touch.seconds_ago) }
  }

  for i, landing in walk_landings { expect (times[i] - landing * 2.75 / 3.5).abs() < 0.00001 }
}

test "the first five balls make a major ninth, and climb seven treads in two seconds" {
  var chorus = Chorus()
  for find in Collection(all_throws()).finds[..5] { chorus.join(find, 10) }
  _ = chorus.advance(2.0)
  for i, semitones in [0, 7, 4, 11, 2] {
    expect (chorus.members[i].flight.place().along - 17.5 - F64(semitones)).abs() < 0.0001
  }
}
