import ./samples { canter, other_canter, trip, walk }

test "a gait keeps the first throw that found it" {
  collection = Collection([trip, canter, walk, other_canter, canter])
  expect Trial(other_canter).gait() == Gait([2, 2, 3])
  expect collection.finds.map(find => find.gait) == [Gait([2, 2, 3]), Gait([2])]
  expect collection.get(Gait([3, 2, 2]))?.throw == canter
  expect collection.get(Gait([3])) is none
}
