import ./chains { Drawn, ann, crew, gate_end, padlock, point, post_end, power, tangle }

fn let_through(padlocks: [Padlock]) -> List<Owner> {
  [ann, power, crew].filter(party => gets_through(padlocks, party))
}

test "padlocks in a row let everyone through, in whatever order they're written down" {
  row = [padlock(crew, gate_end, 2), padlock(ann, post_end, 1), padlock(power, 2, 1)]
  expect holds_shut(row) and let_through(row) == [ann, power, crew]
}

test "a padlock that's shut past its neighbor locks that neighbor out" {
  rehung = [padlock(ann, post_end, 1), padlock(power, 1, 2), padlock(crew, 1, gate_end)]
  expect let_through(rehung) == [ann, crew]
  expect find_route(rehung, power) == [:post_end, :link(1), :gate_end]
}

test "two parties' padlocks side by side lock both out, but one party's don't" {
  expect let_through([
    padlock(ann, post_end, 1),
    padlock(power, 1, gate_end),
    padlock(crew, 1, gate_end),
  ]) == [ann]
  expect let_through([
    padlock(ann, post_end, 1),
    padlock(crew, 1, gate_end),
    padlock(crew, 1, gate_end),
  ]) == [ann, crew]
}

test "a party with a padlock in each of two strands gets through" {
  strands = [
    padlock(ann, post_end, 1),
    padlock(power, 1, gate_end),
    padlock(crew, post_end, 2),
    padlock(ann, 2, gate_end),
  ]
  expect let_through(strands) == [ann]
}

test "a padlock that hangs on one link opens nothing" {
  expect let_through([padlock(ann, post_end, gate_end), padlock(power, gate_end, gate_end)])
    == [ann]
}

test "a chain that doesn't join its ends keeps nobody out" {
  for padlocks in [List<Padlock>(), [padlock(ann, post_end, 1), padlock(power, 2, gate_end)]] {
    expect not holds_shut(padlocks) and let_through(padlocks) == [ann, power, crew]
  }
}

// The model gives each point a group, and merges the groups that each shut padlock joins.
test "agrees with a model that merges groups of links" (drawn: List<Drawn>) {
  padlocks = tangle(drawn)
  for party in [ann, power, crew] {
    var groups = Map.of([post_end, 1, 2, 3, 4, gate_end], number => (point(number), number))
    for shut in padlocks.filter(it => it.owner != party) {
      (kept, merged) = (groups.get(shut.from) else never, groups.get(shut.to) else never)
      groups = Map.of(
        groups.keys(),
        it => (it, if groups.get(it) == merged { kept } else { groups.get(it) else never }),
      )
    }

    expect gets_through(padlocks, party) == (groups.get(:post_end) != groups.get(:gate_end))
  }
}
