fn looped(jumps: [Jump], times: Size) -> List<Jump> {
  List.filled_by(jumps.size * times, i => jumps[i % jumps.size])
}

test "a gait is declared on the last jump of the eighth repeat, and no sooner" {
  jumps = looped([2, 3, 2], 8)
  for made in 0..24 { expect declare(jumps[..made]) is none }
  expect declare(jumps) == Gait([2, 2, 3])
}

test "a shaky start is forgiven, but a slip starts the count again" {
  expect declare(looped([4, 1], 1) + looped([2], 8)) == Gait([2])
  expect declare(looped([2], 7) + looped([3], 1) + looped([2], 7)) is none
}

test "the shortest list that repeats is the gait" {
  expect declare(looped([1, 2], 16)) == Gait([1, 2])
}

test "a streak is the list that explains the most jumps" {
  expect streak([]) is none
  expect streak([1, 2, 3]) is none
  expect streak([3, 2, 2, 2, 2]) == Streak { gait: Gait([2]), repeats: 4 }
  expect streak([2, 2, 3, 2, 2, 3, 2, 2]) == Streak { gait: Gait([2, 2, 3]), repeats: 2 }
}
