import ./passage { Drawn, gets_through, holds_shut, padlock, tangle }

test "a tangle is rehung from the post to the gate" {
  power = Owner.company("power")
  expect in_a_row([padlock(power, 4, 4), padlock(:landowner, 9, 0)])
    == [padlock(power, 0, 1), padlock(:landowner, 1, 9)]
  expect in_a_row([]).is_empty()
}

test "a new padlock lets its owner through, and changes nothing for anyone else" (
  drawn: List<Drawn>,
) {
  padlocks = tangle(drawn)
  if not 0 < padlocks.size < max_padlocks { return }
  longer = with_padlock(padlocks, :company("new"))
  expect gets_through(longer, :company("new")) and holds_shut(longer) == holds_shut(padlocks)
  for other in padlocks {
    expect gets_through(longer, other.owner) == gets_through(padlocks, other.owner)
  }
}

test "the first padlock joins the two ends, and a link's number is used again once it's free" {
  expect with_padlock([], :landowner) == [padlock(:landowner, 0, 9)]
  expect spare_link([padlock(:landowner, 3, 1)]) == Point.link(2)
}
