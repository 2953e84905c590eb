// What it means to rehang a chain as one row, put plainly for the claims in other files. None of
// this is ever built or run, and it shares no code with the search that it's compared with.
import ./chain { Owner, Padlock, Point }
import ./passage { are_joined, is_connected, is_route }

// `points` runs from the post to the gate. A padlock hangs in each place between one point and the
// next, and `order` says which, by its position in a list.
pub data Row { points: List<Point>, order: List<Int> }

// It passes through no point twice, and has each of `size` padlocks once.
pub spec fn Row.has_size(self, size: Int) -> Bool {
  size > 0
    and @order.size == size
    and @points.size == size + 1
    and @points[0] == :post_end
    and @points[size] == :gate_end
    and (every i in 0..=size {
      every j in 0..i { @points[i] != @points[j] }
    })
    and (every i in 0..size {
      0 <= @order[i] < size and every j in 0..i { @order[i] != @order[j] }
    })
    and every position in 0..size { @order.has(position) }
}

pub spec fn Row.has_at(self, place: Int, padlock: Padlock) -> Bool {
  0 <= place < @points.size - 1
    and ((padlock.from == @points[place] and padlock.to == @points[place + 1])
      or (padlock.to == @points[place] and padlock.from == @points[place + 1]))
}

pub spec fn Row.is_made_of(self, padlocks: [Padlock]) -> Bool {
  @has_size(padlocks.size)
    and every place, position in @order { @has_at(place, padlocks[position]) }
}

pub spec fn is_one_row(padlocks: [Padlock]) -> Bool {
  any row: Row { row.is_made_of(padlocks) }
}

// A way to rehang a chain: the row that it ends in, the padlocks that it opens and the keys it
// takes.
pub data Way { row: Row, opened: List<Int>, keys: List<Owner> }

// Each known padlock stays through the same two points, or is opened with a key that's available.
// The rest of the `size` padlocks are new.
pub spec fn Way.works(self, known: [Padlock], size: Int, unavailable: [Owner]) -> Bool {
  @row.has_size(size) and every place, position in @row.order {
    if position < known.size {
      if @opened.has(position) {
        @keys.has(known[position].owner) and not unavailable.has(known[position].owner)
      } else {
        @row.has_at(place, known[position])
      }
    }
  }
}

// The fewest keys come first, then doing without the landowner's, and then opening the fewest.
pub spec fn Way.is_no_better_than(
  self,
  key_count: Int,
  has_landowners: Bool,
  opened_count: Int,
) -> Bool {
  if @keys.size != key_count { return @keys.size > key_count }
  if @keys.has(:landowner) != has_landowners { return not has_landowners }
  @opened.size >= opened_count
}

// ## Why a row works

pub proof fn a_row_serves_its_owners(padlocks: [Padlock]) {
  require is_one_row(padlocks)
  claim is_connected(padlocks, none)
  claim every padlock in padlocks { not is_connected(padlocks, some(padlock.owner)) }

  prove every row: Row {
    if row.is_made_of(padlocks) { is_route(padlocks, none, row.points) }
  }

  prove every row: Row {
    every position, padlock in padlocks {
      every route: List<Point> {
        if row.is_made_of(padlocks) { not is_route(padlocks, some(padlock.owner), route) }
      }
    }
  } by {
    if row.is_made_of(padlocks) and is_route(padlocks, some(padlock.owner), route) {
      prove row.order.has(position)
      stops_short(padlocks, row, row.order.find(position) else 0, route, route.size - 1)
    }
  }
}

// No route from the post gets past the place where a padlock has been opened.
proof fn stops_short(padlocks: [Padlock], row: Row, opened: Int, route: [Point], at: Int) {
  require row.is_made_of(padlocks) and 0 <= opened < padlocks.size and 0 <= at < route.size
  require is_route(padlocks, some(padlocks[row.order[opened]].owner), route)
  claim any i in 0..=opened { row.points[i] == route[at] }

  if at > 0 { stops_short(padlocks, row, opened, route, at - 1) }
}
