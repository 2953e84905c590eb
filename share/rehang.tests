import ./passage { Drawn, gets_through, holds_shut, padlock, tangle }

test "a tangle is rehung from the post to the gate" {
  power = Owner.company("power")
  expect in_a_row([padlock(power, 4, 4), padlock(:landowner, 9, 0)])
    == [padlock(power, 0, 1), padlock(:landowner, 1, 9)]
  expect in_a_row([]).is_empty()
}

test "a new padlock lets its owner through, and changes nothing for anyone else" (
  drawn: List<Drawn>,
) {
  padlocks = tangle(drawn)
  if not 0 < padlocks.size < max_padlocks { return }
  longer = with_padlock(padlocks, :company("new"))
  expect gets_through(longer, :company("new")) and holds_shut(longer) == holds_shut(padlocks)
  for other in padlocks {
    expect gets_through(longer, other.owner) == gets_through(padlocks, other.owner)
  }
}

test "the first padlock joins the two ends, and a link's number is used again once it's free" {
  expect with_padlock([], :landowner) == [padlock(:landowner, 0, 9)]
  expect spare_link([padlock(:landowner, 3, 1)]) == Point.link(2)
}

test "a mended chain gains the padlocks that it lacks, and loses those of unknown owners" {
  (power, crew) = (Owner.company("power"), Owner.company("crew"))
  faulty = [padlock(:unknown, 0, 9), padlock(power, 0, 9), padlock(power, 3, 3)]
  expect mended(faulty, [:landowner, power, crew]) == some([
    padlock(power, 0, 1),
    padlock(power, 1, 2),
    padlock(:landowner, 2, 3),
    padlock(crew, 3, 9),
  ])
}

test "a full chain can be mended only if it lacks no padlock, or has an unknown one to leave out" {
  power = Owner.company("power")
  var full = List.filled(max_padlocks, padlock(power, 0, 9))
  expect mended(full, [copy power])?.size == max_padlocks
  expect mended(full, [:landowner, copy power]) is none
  full[0].owner = :unknown
  expect mended(full, [:landowner, power])?.size == max_padlocks
}
