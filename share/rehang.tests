import ./chains { Drawn, gate_end, landowner_alone, padlock, post_end, power, tangle }
import ./passage { gets_through, holds_shut }

test "a tangle is rehung from the post to the gate" {
  expect in_a_row([padlock(power, 4, 4), padlock(:landowner, gate_end, post_end)])
    == [padlock(power, post_end, 1), padlock(:landowner, 1, gate_end)]
  expect in_a_row([]).is_empty()
}

test "a new padlock lets its owner through, and changes nothing for anyone else" (
  drawn: List<Drawn>,
) {
  padlocks = tangle(drawn)
  if not 0 < padlocks.size < max_padlocks { return }
  longer = with_padlock(padlocks, :company("new"))
  expect gets_through(longer, :company("new")) and holds_shut(longer) == holds_shut(padlocks)
  for other in padlocks {
    expect gets_through(longer, other.owner) == gets_through(padlocks, other.owner)
  }
}

test "the first padlock joins the two ends, and a link's number is used again once it's free" {
  expect with_padlock([], :landowner) == landowner_alone()
  expect spare_link([padlock(:landowner, 3, 1)]) == Point.link(2)
}
