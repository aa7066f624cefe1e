test "lists that differ only in their starting point are one gait" {
  expect Gait([2, 3, 2]).jumps == [2, 2, 3]
  expect Gait([3, 2, 2]) == Gait([2, 2, 3])
  expect Gait([1, 2, 1, 1, 2]).jumps == [1, 1, 2, 1, 2]
}

test "the same jumps in another order are another gait" {
  expect Gait([1, 2, 3]) != Gait([3, 2, 1])
  expect Gait([1, 1, 1, 2, 2]) != Gait([1, 1, 2, 1, 2])
}

test "a gait is said in words, and spelled in numbers" {
  expect Gait([3, 2, 2]).rhythm() == "short, short, long"
  expect Gait([1, 4, 2]).rhythm() == "short, long, medium"
  expect Gait([3]).rhythm() == "even"
  expect spell([2, 2, 3]) == "2·2·3"
}
