import ./samples { canter, other_canter, trip, walk }

test "every throw is logged once, and the first to find each gait is kept" {
  var log = ThrowLog()
  var were_new = List<Bool>()
  for throw in [trip, canter, other_canter, trip, walk, canter] { were_new.push(log.record(throw)) }

  expect were_new == [false, true, false, false, true, false]
  expect log == ThrowLog { kept: [canter, walk], thrown: [trip, canter, other_canter, walk] }
}

fn log_of(throws: [Throw]) -> ThrowLog {
  var log = ThrowLog()
  for throw in throws { _ = log.record(throw) }

  log
}

test "a log that's made again is the same as the one that was recorded" (throws: List<Throw>) {
  log = log_of(throws)
  expect ThrowLog.from_text(json.encode(log)) == log
  rebuilt = rebuilt_from(readable_throws(json.encode(log)))
  expect rebuilt.kept == log.kept and Set.of(rebuilt.thrown) == Set.of(log.thrown)
}

// Each kept throw is saved twice, since it's among those thrown too.
test "no gait is lost when any one byte is lost or garbled" {
  text = json.encode(log_of([trip, canter, other_canter, walk]))
  garble = each("", "1", "x", "\{", "}", "\"", "é")
  for at in 0..text.size {
    log = ThrowLog.from_text(text[..at] + garble + text[at + 1..])
      else panic("some throws can be read")
    gaits = log.kept.map(throw => Trial(throw).gait())
    expect gaits.has(Gait([2, 2, 3])) and gaits.has(Gait([2]))
    expect [trip, canter, other_canter, walk].count(throw => log.thrown.has(throw)) >= 3

    // If one number has turned into another, there's no telling which of the two copies is right.
    is_another_number = text[at].is_digit() and garble is "" | "1" | "}"
    if not is_another_number { expect Set.of(log.kept) == Set.of([canter, walk]) }
  }
}

test "text that's cut short keeps each gait that came before the cut" {
  text = json.encode(log_of([canter, walk]))
  for size in 0..text.size {
    whole = [canter, walk].filter(throw => text[..size].contains(json.encode(throw)))
    expect ThrowLog.from_text(text[..size]) == if whole.is_empty() { none } else { log_of(whole) }
  }
}

test "a throw that's listed twice is marked once, and one that's only kept is marked too" {
  expect ThrowLog.from_text(json.encode(ThrowLog { thrown: [trip, trip] }))
    == ThrowLog { thrown: [trip] }
  expect ThrowLog.from_text(json.encode(ThrowLog { kept: [walk] })) == log_of([walk])
}

test "a gait isn't lost when its kept throw is garbled into another that was thrown" {
  damaged = ThrowLog { kept: [trip], thrown: [trip, canter] }
  expect ThrowLog.from_text(json.encode(damaged)) == log_of([trip, canter])
}
