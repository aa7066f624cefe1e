import ./samples { canter, trip, walk }

fn Hunt.verdicts_within(edit self, seconds: Int) -> List<Throw> {
  var decided = List<Throw>()
  for _ in 0..seconds * 10 { decided.extend(@advance(0.1).decided) }

  decided
}

test "balls in the air together each get one verdict, and only the latest stays" {
  var hunt = Hunt()
  for throw in [canter, trip, walk] { hunt.launch(throw, 0) }
  expect hunt.verdicts_within(60) == [trip, walk, canter]
  expect hunt.followed?.throw == walk and hunt.others.is_empty()
}

test "a crowd of balls is thinned from the oldest" {
  var hunt = Hunt()
  hunt.launch(canter, 0)
  for _ in 0..41 { hunt.launch(walk, 0) }
  expect hunt.verdicts_within(30) == List.filled(41, walk)
}

test "a handful at the map's corner has only the throws that exist" {
  corner = Throw { ball: :glass, push: 48, lift: 1 }
  expect corner.neighbors().map(it => (it.push, it.lift)) == [(47, 1), (47, 2), (48, 2)]
}
