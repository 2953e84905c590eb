import /share/chains { Drawn, gate_end, padlock, post_end, tangle }

fn spot(column: Int, lane: Int) -> Spot { Spot { column, lane } }

// Each padlock's lane, and the columns at its two sides.
fn spans(placement: Placement) -> List<(Int, Int, Int)> {
  placement.padlocks.map(it => (it.lane, it.left.column, it.right.column))
}

test "a row is drawn in the order that it hangs, and not the order that it's written" {
  placement = lay_out([
    padlock(:unknown, gate_end, 1),
    padlock(:unknown, post_end, 2),
    padlock(:unknown, 1, 2),
  ])
  expect spans(placement) == [(0, 2, 3), (0, 0, 1), (0, 1, 2)]
}

test "a bypass loops around the padlocks that it skips" {
  placement = lay_out([
    padlock(:unknown, 1, gate_end),
    padlock(:unknown, post_end, 1),
    padlock(:unknown, 1, 2),
    padlock(:unknown, 2, gate_end),
  ])
  expect spans(placement) == [(1, 1, 3), (0, 0, 1), (0, 1, 2), (0, 2, 3)]
}

test "a broken chain has a gap between its two pieces" {
  expect spans(lay_out([padlock(:unknown, post_end, 1), padlock(:unknown, 2, gate_end)]))
    == [(0, 0, 1), (0, 2, 3)]
  expect lay_out([]).points.values() == [spot(0, 0), spot(1, 0)]
}

test "every padlock is drawn to its own links, and nothing is drawn on top of anything else" (
  drawn: List<Drawn>,
) {
  padlocks = tangle(drawn)
  placement = lay_out(padlocks)
  expect placement.padlocks.size == padlocks.size
  for position, padlock in padlocks {
    leads = placement.padlocks[position].leads
    ends = [padlock.from, padlock.to].map(point => placement.points.get(point) else never)
    expect leads.all(it => ends.has(it)) and ends.all(it => leads.has(it))
  }

  expect Set.of(placement.points.values()).size == placement.points.size
  for i, (lane, left, right) in spans(placement) {
    expect 0 <= left < right <= placement.last_column
      and placement.top_lane <= lane <= placement.bottom_lane
    expect not placement.points.any((_, it) => it.lane == lane and left < it.column < right)
    expect not spans(placement)[..i]
      .any(other => other.0 == lane and other.1 < right and left < other.2)
  }
}

// Ten links in a ring, each joined to the next two, make thousands of ways for the layout to try.
test "a dense tangle of twenty padlocks is laid out" {
  padlocks = List.filled_by(20, i => {
    Padlock { owner: :unknown, from: :link(i / 2 + 1), to: :link((i / 2 + 1 + i % 2) % 10 + 1) }
  })

  expect lay_out(padlocks).padlocks.size == 20 and lay_out(padlocks).points.size == 12
}
