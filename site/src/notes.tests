import ./samples { canter, other_canter, trip, walk }

test "every throw is noted once, and the first to find each gait is kept" {
  var notes = Notes()
  var were_new = List<Bool>()
  for throw in [trip, canter, other_canter, trip, walk, canter] {
    were_new.push(notes.record(throw))
  }

  expect were_new == [false, true, false, false, true, false]
  expect notes == Notes { kept: [canter, walk], tried: [trip, canter, other_canter, walk] }
}
