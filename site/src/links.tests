import ./samples { first_climb, largest_piece }

// People hold links, so this one has to go on opening.
test "a link that was written by hand opens" {
  fragment = "piece=eyJuYW1lIjoiRmlyc3QgY2xpbWIiLCJsYXN0X2JhciI6MiwicGFydHMiOlt7InRocm93Ijp7ImJh"
    + "bGwiOiJydWJiZXIiLCJwdXNoIjoxNSwibGlmdCI6MjB9LCJub3RlIjowLCJsb3VkbmVzcyI6Imxv"
    + "dWQiLCJiYXJzIjpbMV19LHsidGhyb3ciOnsiYmFsbCI6Indvb2QiLCJwdXNoIjoxMiwibGlmdCI6"
    + "Mjl9LCJub3RlIjo3LCJsb3VkbmVzcyI6InNvZnQiLCJiYXJzIjpbMl19XX0"
  expect piece_in(fragment) == first_climb()
}

test "the largest piece comes back whole, from a link that's short enough to send" {
  expect piece_in(fragment_of(largest_piece())) == largest_piece()
  expect fragment_of(largest_piece()).size < 2200
}

test "any name comes back" (name: Text) {
  piece = Piece(pieces.Name.of(name) else return, 2, first_climb().parts)
  expect piece_in(fragment_of(piece)) == piece
}

test "a link that's cut short at any point is refused" {
  fragment = fragment_of(each(first_climb(), largest_piece()))
  for size in 1..fragment.size {
    expect is_meant_as_piece(fragment[..size]) and piece_in(fragment[..size]) is none
  }
}

test "other fragments aren't taken for pieces" {
  expect not is_meant_as_piece("") and not is_meant_as_piece("pieces-title")
}
