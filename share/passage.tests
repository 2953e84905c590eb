import ./chain { Chain }

const farmer = Owner.landowner
const power = Owner.company("power")
const crew = Owner.company("crew")

// Here 0 is the post end, 9 is the gate end, and the numbers between are links.
pub fn padlock(owner: Owner, from: Int, to: Int) -> Padlock {
  Padlock { owner, from: point(from), to: point(to) }
}

fn point(number: Int) -> Point {
  match number {
    0 => :post_end
    9 => :gate_end
    else => :link(number)
  }
}

fn let_through(padlocks: [Padlock]) -> List<Owner> {
  [farmer, power, crew].filter(party => gets_through(padlocks, party))
}

test "padlocks in a row let everyone through, in whatever order they're written down" {
  row = [padlock(crew, 9, 2), padlock(farmer, 0, 1), padlock(power, 2, 1)]
  expect holds_shut(row) and let_through(row) == [farmer, power, crew]
}

test "a padlock that's shut past its neighbor locks that neighbor out" {
  rehung = [padlock(farmer, 0, 1), padlock(power, 1, 2), padlock(crew, 1, 9)]
  expect let_through(rehung) == [farmer, crew]
  expect find_route(rehung, power) == [:post_end, :link(1), :gate_end]
}

test "two parties' padlocks side by side lock both out, but one party's don't" {
  expect let_through([padlock(farmer, 0, 1), padlock(power, 1, 9), padlock(crew, 1, 9)]) == [farmer]
  expect let_through([padlock(farmer, 0, 1), padlock(crew, 1, 9), padlock(crew, 1, 9)])
    == [farmer, crew]
}

test "a party with a padlock in each of two strands gets through" {
  strands = [
    padlock(farmer, 0, 1),
    padlock(power, 1, 9),
    padlock(crew, 0, 2),
    padlock(farmer, 2, 9),
  ]
  expect let_through(strands) == [farmer]
}

test "a padlock that hangs on one link opens nothing" {
  expect let_through([padlock(farmer, 0, 9), padlock(power, 9, 9)]) == [farmer]
}

test "a chain that doesn't join its ends keeps nobody out" {
  for padlocks in [List<Padlock>(), [padlock(farmer, 0, 1), padlock(power, 2, 9)]] {
    expect not holds_shut(padlocks) and let_through(padlocks) == [farmer, power, crew]
  }
}

// Few points and few owners make for tangled chains.
pub data Drawn {
  owner: Int where 0 <= it <= 2,
  from: Int where 0 <= it <= 5,
  to: Int where 0 <= it <= 5,
}

pub fn tangle(drawn: [Drawn]) -> Chain {
  points = [0, 9, 1, 2, 3, 4]
  drawn[..min(drawn.size, chain.max_padlocks)].map(it => {
    padlock([farmer, power, crew][it.owner], points[it.from], points[it.to])
  })
}

// The model gives each point a group, and merges the groups that each shut padlock joins.
test "agrees with a model that merges groups of links" (drawn: List<Drawn>) {
  padlocks = tangle(drawn)
  for party in [farmer, power, crew] {
    var groups = Map.of([0, 1, 2, 3, 4, 9], number => (point(number), number))
    for shut in padlocks.filter(it => it.owner != party) {
      (kept, merged) = (groups.get(shut.from) else never, groups.get(shut.to) else never)
      groups = Map.of(
        groups.keys(),
        it => (it, if groups.get(it) == merged { kept } else { groups.get(it) else never }),
      )
    }

    expect gets_through(padlocks, party) == (groups.get(:post_end) != groups.get(:gate_end))
  }
}
