// The pieces of chain that are left when only some of its padlocks stay shut, and whether they can
// all be part of one row.
import ./chain { Padlock, Point, max_padlocks }
import ./ways { Way }

// A search tries up to a million sets of padlocks, so it knows each point by a small number.
const post = 0
const gate = 2 * max_padlocks + 1
pub type PointIndex = u8 where it <= gate

pub fn index_of(point: Point) -> PointIndex {
  match point {
    :post_end => post
    :link(number) => u8(number)
    :gate_end => gate
  }
}

// Each piece is a run of padlocks, and a point that has none is a piece by itself.
pub type Pieces {
  room: [u8; gate + 1],             // how many more padlocks a row could have through each point
  far_end: [PointIndex; gate + 1],  // for a point that ends a piece, the other end of that piece
  links_left: Int,                  // how many of the row's links have no padlock yet
}

// For a row of `size` padlocks, before any is kept.
pub fn Pieces.new(size: Int) -> Pieces {
  claim every way: Way {
    if way.row.has_size(size) { result.are_part_of(way, 0) }
  }

  var pieces = Pieces { room: [2; gate + 1], far_end: [0; gate + 1], links_left: size - 1 }
  pieces.room[post] = 1
  pieces.room[gate] = 1
  for index in 0..=gate { pieces.far_end[index] = u8(index) }
  prove every way: Way {
    if way.row.has_size(size) { bare_links(way, 0, size) == size - 1 }
  } by {
    if way.row.has_size(size) { all_start_bare(way, size) }
  }

  pieces
}

// Keeps one more padlock shut, or returns none if no row could have it as well. `is_last` says that
// every other padlock of the row has been kept.
pub fn Pieces.keeping(self, from: PointIndex, to: PointIndex, is_last: Bool) -> Pieces? {
  (start, end) = (@far_end[from], @far_end[to])
  is_branch = @room[from] == 0 or @room[to] == 0
  is_loop = from == to or start == to
  shuts_the_gate = (start == post and end == gate) or (start == gate and end == post)
  links_left = @links_left - Int(@room[from] == 2) - Int(@room[to] == 2)
  if is_branch or is_loop or (shuts_the_gate and not is_last) or links_left < 0 { return none }

  var joined = Pieces { ..self, links_left }
  joined.room[from] -= 1
  joined.room[to] -= 1
  joined.far_end[start] = end
  joined.far_end[end] = start
  joined
}

// ## Why no padlock is refused that a row could keep

// Whether this place in the way's row has a padlock that stays shut, and is one of the first
// `count`.
spec fn is_kept(way: Way, count: Int, place: Int) -> Bool {
  0 <= place < way.row.order.size
    and 0 <= way.row.order[place] < count
    and not way.opened.has(way.row.order[place])
}

// How many of the row's links before the point at `end` have no such padlock on either side.
spec fn bare_links(way: Way, count: Int, end: Int) -> Int {
  claim result >= 0
  decreases end

  if end <= 1 { return 0 }
  is_bare = not is_kept(way, count, end - 2) and not is_kept(way, count, end - 1)
  bare_links(way, count, end - 1) + Int(is_bare)
}

spec fn Pieces.has_the_room_of(self, way: Way, count: Int) -> Bool {
  every at, point in way.row.points {
    @room[index_of(point)]
      == Int(at > 0 and not is_kept(way, count, at - 1))
        + Int(at < way.row.order.size and not is_kept(way, count, at))
  }
}

// All the padlocks between a piece's two ends are kept.
spec fn Pieces.are_runs_in(self, way: Way, count: Int) -> Bool {
  every i, one in way.row.points {
    every j, other in way.row.points {
      every place: Int {
        if @far_end[index_of(one)] == index_of(other) and (i <= place < j or j <= place < i) {
          is_kept(way, count, place)
        }
      }
    }
  }
}

// Whether these are the pieces that the way leaves, going by just its first `count` padlocks.
pub spec fn Pieces.are_part_of(self, way: Way, count: Int) -> Bool {
  @has_the_room_of(way, count)
    and @are_runs_in(way, count)
    and @links_left == bare_links(way, count, way.row.order.size)
}

proof fn all_start_bare(way: Way, end: Int) {
  require end >= 1
  claim bare_links(way, 0, end) == end - 1

  if end > 1 { all_start_bare(way, end - 1) }
}

// Going by one more padlock changes only the links at its own place.
proof fn count_one_more(way: Way, size: Int, count: Int, place: Int, end: Int) {
  require way.row.has_size(size) and 0 <= place < size and way.row.order[place] == count
  claim bare_links(way, count, end) - bare_links(way, count + 1, end)
    == if way.opened.has(count) {
      0
    } else {
      Int(0 < place < end and not is_kept(way, count, place - 1))
        + Int(place + 1 < end and not is_kept(way, count, place + 1))
    }

  if end > 1 { count_one_more(way, size, count, place, end - 1) }
}

pub proof fn opening_changes_nothing(pieces: Pieces, way: Way, size: Int, count: Int, place: Int) {
  require way.row.has_size(size) and 0 <= place < size and way.row.order[place] == count
  require pieces.are_part_of(way, count) and way.opened.has(count)
  claim pieces.are_part_of(way, count + 1)

  count_one_more(way, size, count, place, size)
}

pub proof fn keeping_is_allowed(
  pieces: Pieces,
  way: Way,
  size: Int,
  count: Int,
  place: Int,
  padlock: Padlock,
  is_last: Bool,
) {
  require way.row.has_size(size) and 0 <= place < size and way.row.order[place] == count
  require pieces.are_part_of(way, count) and not way.opened.has(count)
  require way.row.has_at(place, padlock)
  require is_last or count < size - 1 or any position in 0..count { way.opened.has(position) }
  claim pieces.keeping(index_of(padlock.from), index_of(padlock.to), is_last) is some(longer)
    and longer.are_part_of(way, count + 1)

  count_one_more(way, size, count, place, size)
}
