test "A is sounded in eight octaves, and 440 Hz is the loudest" {
  expect note_name(note_of(21)) == "A" and note_name(note_of(-3)) == "A"
  tone = partials(9)
  expect tone.map(it => it.hertz.round())
    == [55.0, 110.0, 220.0, 440.0, 880.0, 1760.0, 3520.0, 7040.0]
  expect tone.max_by(it => it.loudness) == tone[3]
}

test "no note is louder than another, so none marks the start of the stair" {
  power = partials(note_of(each(0..12))).sum(it => it.loudness * it.loudness)
  expect (power - 35.0 / 16.0).abs() < 0.000001
}

test "every partial that can be heard rises a semitone at the next tread, even from B to C" {
  tread = each(0..12)
  next = partials(note_of(tread + 1))
  for partial in partials(note_of(tread)).filter(it => it.loudness > 0.0001) {
    expect next.any(it => {
      (it.hertz / partial.hertz - 1.059463).abs() < 0.00001
        and (it.loudness - partial.loudness).abs() < 0.05
    })
  }
}
