import ./samples { first_climb, wood_canter }

test "a shortened piece has no last bars, so if it's opened again, added bars are silent" {
  var draft = Draft(first_climb())
  draft.resize(1)
  var again = Draft(draft.piece())
  again.resize(3)
  expect again.piece().last_bar == 3 and again.piece().parts.map(part => part.bars.size) == [1, 0]
}

test "a part can take another's gait, and keeps the rest of its settings" {
  var draft = Draft(first_climb())
  draft.choose_gait(1, Gait([2, 2, 3]), Collection([wood_canter]))
  expect draft.piece().parts[1].gait() == draft.piece().parts[0].gait()
  draft.remove_part(0)
  second = first_climb().parts[1]
  expect draft.piece().parts == [Part(wood_canter, second.note, second.loudness, second.bars)]
}
