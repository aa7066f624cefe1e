import ./samples { canter, trip, walk }

fn Hunt.verdicts_within(edit self, seconds: Int) -> List<Throw> {
  var decided = List<Throw>()
  for _ in 0..seconds * 10 { decided.extend(@advance(0.1).decided) }

  decided
}

test "balls in the air together each get one verdict, and only the latest stays" {
  var hunt = Hunt()
  for throw in [canter, trip, walk] { hunt.launch(throw, 0) }
  expect hunt.verdicts_within(60) == [trip, walk, canter]
  expect hunt.followed?.throw == walk and hunt.others.is_empty()
}

test "the oldest of a crowd carries on to its verdict, unseen and unheard" {
  var hunt = Hunt()
  hunt.launch(canter, 0)
  for _ in 0..41 { hunt.launch(walk, 0) }
  expect hunt.advance(0.6).other_touches.size == 40
  expect hunt.others_in_view().map(flight => flight.throw) == List.filled(40, walk)
  expect hunt.verdicts_within(30) == List.filled(41, walk) + [canter]
}

test "a handful at the map's corner has only the throws that exist" {
  corner = Throw { ball: :glass, push: 48, lift: 1 }
  expect corner.neighbors().map(it => (it.push, it.lift)) == [(47, 1), (47, 2), (48, 2)]
}

test "balls that have their verdicts make room before one that's still waiting" {
  var hunt = Hunt()
  hunt.launch(canter, 0)
  for _ in 0..39 { hunt.launch(trip, 0) }
  expect hunt.advance(2.3).decided.size == 39
  for _ in 0..40 { hunt.launch(walk, 0) }
  expect hunt.verdicts_within(30) == List.filled(40, walk) + [canter]
}

test "a try is followed to its verdict, which isn't reported" {
  var hunt = Hunt()
  hunt.try_part(canter, 0)
  expect hunt.verdicts_within(30).is_empty()
  expect hunt.followed?.throw == canter and hunt.followed?.gait() is not none
}

test "a try carries on behind the next ball, and then goes unreported" {
  var hunt = Hunt()
  hunt.try_part(canter, 0)
  hunt.launch(walk, 0)
  expect hunt.verdicts_within(10) == [walk] and hunt.others.map(it => it.throw) == [canter]
  expect hunt.verdicts_within(20).is_empty() and hunt.others.is_empty()
}

test "a throw is reported once, though it's also tried before and after" {
  var hunt = Hunt()
  hunt.try_part(canter, 0)
  hunt.launch(canter, 0)
  hunt.try_part(canter, 0)
  expect hunt.verdicts_within(30) == [canter]
}

type Step = throw(Throw) | handful(Throw) | try_part(Throw) | replay | frame(tenths: u8)

// The model is a list of the throws that are owed a verdict.
test "every ball gets exactly one verdict" (steps: List<Step>) {
  var hunt = Hunt(), owed = List<Throw>()
  for step in steps + [Step.frame(255), :frame(255), :frame(255), :frame(255)] {
    match step {
      :throw(throw) => {
        hunt.launch(throw, 0)
        owed.push(throw)
      }
      :handful(throw) => {
        hunt.launch(throw, 0, companions: throw.neighbors())
        owed.extend(throw.neighbors() + [throw])
      }
      :try_part(throw) => hunt.try_part(throw, 0)
      :replay => hunt.stop_following()
      :frame(tenths) => for throw in hunt.advance(F64(tenths) / 10.0).decided {
        _ = owed.remove(owed.find(throw) else panic("this verdict wasn't owed"))
      }
    }
  }

  expect owed.is_empty()
}

test "when a single throw trips, the page stays with it and doesn't follow an earlier ball" {
  var hunt = Hunt()
  for throw in [canter, trip] { hunt.launch(throw, 0) }
  expect hunt.verdicts_within(3) == [trip] and hunt.followed?.throw == trip
}
