import ./samples { first_climb }

const first_climb_text = `{"name":"First climb","last_bar":2,"parts":[`
  + `{"throw":{"ball":"rubber","push":15,"lift":20},"note":0,"loudness":"loud","bars":[1]},`
  + `{"throw":{"ball":"wood","push":12,"lift":29},"note":7,"loudness":"soft","bars":[2]}]}`

test "a name has 1 to 40 characters, however many bytes they take" {
  expect Name.of("") is none and Name.of("a".repeat(41)) is none
  expect Name.of("a") is not none and Name.of("🎵".repeat(40)) is not none
}

test "a piece is written with its throws, and reads back" {
  expect json.encode(first_climb()) == first_climb_text
  expect json.try_decode<Piece>(first_climb_text) == first_climb()
}

test "text isn't a piece if it breaks a limit, lacks something or has a throw that stumbles" {
  (sound, damaged) = each(
    (`"lift":20`, `"lift":10`),
    (`"lift":20`, `"lift":31`),
    (`"last_bar":2`, `"last_bar":33`),
    (`"last_bar":2`, `"last_bar":1`),
    (`[1]`, `[0]`),
    (`"note":7`, `"note":12`),
    (`"note":7,`, ""),
    (`soft`, `deafening`),
    (`First climb`, ""),
    (`parts`, `pants`),
  )
  expect json.try_decode<Piece>(first_climb_text.replace(sound, damaged)) is none
}
