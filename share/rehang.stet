// Ways to change a whole chain at once.
import ./chain { Chain, Owner, Padlock, Point, max_padlocks }
import ./passage { are_joined, is_connected, is_route }

// Hangs the same padlocks one after another, which is how a shared chain is meant to be.
pub fn in_a_row(padlocks: Chain) -> Chain {
  claim result.size == padlocks.size
  claim every i, padlock in padlocks {
    result[i].owner == padlock.owner and result[i].marking == padlock.marking
  }

  // The gate is held shut, and everyone who has a padlock on it gets through.
  claim padlocks.is_empty() or is_connected(result, none)
  claim every padlock in padlocks { not is_connected(result, some(padlock.owner)) }

  count = padlocks.size
  row = List.filled_by(count, i => Padlock {
    ..padlocks[i],
    from: point_at(i, count),
    to: point_at(i + 1, count),
  })

  if count > 0 {
    proof a_row_holds(row)
  }

  prove every i in 0..count { not is_connected(row, some(row[i].owner)) } by { a_row_parts(row, i) }
  row
}

fn point_at(position: Int, count: Int) -> Point {
  require 0 <= position <= count <= max_padlocks

  if position == 0 { :post_end } else if position == count { :gate_end } else { :link(position) }
}

// Puts a new padlock between the gate and whatever was shut through the gate's end, so that it
// doesn't bypass anyone.
pub fn with_padlock(padlocks: Chain, owner: Owner) -> Chain {
  require padlocks.size < max_padlocks

  if padlocks.is_empty() { return [Padlock { owner, from: :post_end, to: :gate_end }] }
  link = spare_link(padlocks) else panic("there are two link numbers for each padlock")
  var longer = copy padlocks
  for edit padlock in longer {
    if padlock.from is :gate_end { padlock.from = link }
    if padlock.to is :gate_end { padlock.to = link }
  }

  longer + [Padlock { owner, from: link, to: :gate_end }]
}

pub fn used_links(padlocks: [Padlock]) -> List<Point> {
  all_links().filter(link => padlocks.any(padlock => padlock.from == link or padlock.to == link))
}

// The links that no padlock is shut through, with the lowest number first.
pub fn spare_links(padlocks: [Padlock]) -> List<Point> {
  used = used_links(padlocks)
  all_links().filter(link => not used.has(link))
}

pub fn spare_link(padlocks: [Padlock]) -> Point? { spare_links(padlocks).first() }

fn all_links() -> List<Point> { List.filled_by(2 * max_padlocks, i => Point.link(i + 1)) }

// ## Why a row works

spec fn is_row(row: Chain) -> Bool {
  every i, padlock in row {
    padlock.from == point_at(i, row.size) and padlock.to == point_at(i + 1, row.size)
  }
}

proof fn a_row_holds(row: Chain) {
  require is_row(row) and row.size > 0
  claim is_connected(row, none)

  spec route = range_list(0, row.size + 1).map(i => point_at(i, row.size))
  prove every i in 1..route.size { are_joined(row, none, route[i - 1], route[i]) } by {
    prove row[i - 1].from == route[i - 1] and row[i - 1].to == route[i]
  }

  prove is_route(row, none, route)
}

proof fn a_row_parts(row: Chain, opened: Int) {
  require is_row(row) and 0 <= opened < row.size
  claim not is_connected(row, some(row[opened].owner))

  prove every route: List<Point> { not is_route(row, some(row[opened].owner), route) } by {
    if is_route(row, some(row[opened].owner), route) {
      stops_short(row, opened, route, route.size - 1)
    }
  }
}

// No route from the post gets past a padlock that has been opened.
proof fn stops_short(row: Chain, opened: Int, route: [Point], at: Int) {
  require is_row(row) and 0 <= opened < row.size
  require is_route(row, some(row[opened].owner), route) and 0 <= at < route.size
  claim route[at] is :post_end or (route[at] is :link(number) and number <= opened)

  if at > 0 { stops_short(row, opened, route, at - 1) }
}
