import ./samples { canter, other_canter, trip, walk }

test "every throw is noted once, and the first to find each gait is kept" {
  var notes = Notes()
  var were_new = List<Bool>()
  for throw in [trip, canter, other_canter, trip, walk, canter] {
    were_new.push(notes.record(throw))
  }

  expect were_new == [false, true, false, false, true, false]
  expect notes == Notes { kept: [canter, walk], tried: [trip, canter, other_canter, walk] }
}

fn notes_of(throws: [Throw]) -> Notes {
  var notes = Notes()
  for throw in throws { _ = notes.record(throw) }

  notes
}

test "notes that are made again are the same as those that were recorded" (throws: List<Throw>) {
  notes = notes_of(throws)
  expect Notes.from_text(json.encode(notes)) == notes
  rebuilt = rebuilt_from(sound_throws(json.encode(notes)))
  expect rebuilt.kept == notes.kept and Set.of(rebuilt.tried) == Set.of(notes.tried)
}

// Each kept throw is saved twice, since it was also tried.
test "no gait is lost when any one byte is lost or garbled" {
  text = json.encode(notes_of([trip, canter, other_canter, walk]))
  garble = each("", "1", "x", "\{", "}", "\"", "é")
  for at in 0..text.size {
    notes =
      Notes.from_text(text[..at] + garble + text[at + 1..]) else panic("there are sound throws")
    gaits = notes.kept.map(throw => Trial(throw).gait())
    expect gaits.has(Gait([2, 2, 3])) and gaits.has(Gait([2]))
    expect [trip, canter, other_canter, walk].count(throw => notes.tried.has(throw)) >= 3

    // If one number has turned into another, there's no telling which of the two copies is right.
    is_another_number = text[at].is_digit() and garble is "" | "1" | "}"
    if not is_another_number { expect Set.of(notes.kept) == Set.of([canter, walk]) }
  }
}

test "text that's cut short keeps each gait that came before the cut" {
  text = json.encode(notes_of([canter, walk]))
  for size in 0..text.size {
    whole = [canter, walk].filter(throw => text[..size].contains(json.encode(throw)))
    expect Notes.from_text(text[..size]) == if whole.is_empty() { none } else { notes_of(whole) }
  }
}

test "a throw that's listed twice is marked once, and one that's only kept is marked too" {
  expect Notes.from_text(json.encode(Notes { tried: [trip, trip] })) == Notes { tried: [trip] }
  expect Notes.from_text(json.encode(Notes { kept: [walk] })) == notes_of([walk])
}

test "a gait isn't lost when its kept throw is garbled into another that was tried" {
  damaged = Notes { kept: [trip], tried: [trip, canter] }
  expect Notes.from_text(json.encode(damaged)) == notes_of([trip, canter])
}
