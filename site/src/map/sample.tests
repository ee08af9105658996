import ./sketch { flaw_in }

test "every piece of the sample could have been drawn by hand" {
  for piece in three_valleys().pieces { expect flaw_in(piece) is none }
}
