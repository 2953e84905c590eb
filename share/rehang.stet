// Ways to change a whole chain at once.
import ./chain { Chain, Owner, Padlock, Point, max_padlocks }
import ./passage { is_connected }
import ./ways
import ./ways { Row }

// Hangs the same padlocks one after another, which is how a shared chain is meant to be.
pub fn in_a_row(padlocks: Chain) -> Chain {
  claim result.size == padlocks.size
  claim every i, padlock in padlocks {
    result[i].owner == padlock.owner and result[i].marking == padlock.marking
  }

  // The gate is held shut, and everyone who has a padlock on it gets through.
  claim padlocks.is_empty() or is_connected(result, none)
  claim every padlock in padlocks { not is_connected(result, some(padlock.owner)) }

  count = padlocks.size
  row = List.filled_by(count, i => Padlock {
    ..padlocks[i],
    from: point_at(i, count),
    to: point_at(i + 1, count),
  })

  if count > 0 {
    spec points = range_list(0, count + 1).map(i => point_at(i, count))
    prove Row { points, order: range_list(0, count) }.is_made_of(row)
    proof ways.a_row_serves_its_owners(row)
  }

  row
}

fn point_at(position: Int, count: Int) -> Point {
  require 0 <= position <= count <= max_padlocks

  if position == 0 { :post_end } else if position == count { :gate_end } else { :link(position) }
}

// Puts a new padlock between the gate and whatever was shut through the gate's end, so that it
// doesn't bypass anyone.
pub fn with_padlock(padlocks: Chain, owner: Owner) -> Chain {
  require padlocks.size < max_padlocks

  if padlocks.is_empty() { return [Padlock { owner, from: :post_end, to: :gate_end }] }
  link = spare_link(padlocks) else panic("there are two link numbers for each padlock")
  var longer = copy padlocks
  for edit padlock in longer {
    if padlock.from is :gate_end { padlock.from = link }
    if padlock.to is :gate_end { padlock.to = link }
  }

  longer + [Padlock { owner, from: link, to: :gate_end }]
}

pub fn used_links(padlocks: [Padlock]) -> List<Point> {
  all_links().filter(link => padlocks.any(padlock => padlock.from == link or padlock.to == link))
}

// The links that no padlock is shut through, with the lowest number first.
pub fn spare_links(padlocks: [Padlock]) -> List<Point> {
  used = used_links(padlocks)
  all_links().filter(link => not used.has(link))
}

pub fn spare_link(padlocks: [Padlock]) -> Point? { spare_links(padlocks).first() }

fn all_links() -> List<Point> { List.filled_by(2 * max_padlocks, i => Point.link(i + 1)) }
