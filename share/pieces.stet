// The pieces of chain that are left when only some of its padlocks stay shut, and whether they can
// all be part of one row.
import ./chain { Point, max_padlocks }

// A search tries up to a million sets of padlocks, so it knows each point by a small number.
const post = 0
const gate = 2 * max_padlocks + 1
pub type PointIndex = u8 where it <= gate

pub fn index_of(point: Point) -> PointIndex {
  match point {
    :post_end => post
    :link(number) => u8(number)
    :gate_end => gate
  }
}

// Each piece is a run of padlocks, and a point that has none is a piece by itself.
pub type Pieces {
  room: [u8; gate + 1],             // how many more padlocks a row could have through each point
  far_end: [PointIndex; gate + 1],  // for a point that ends a piece, the other end of that piece
  links_left: Int,                  // how many of the row's links have no padlock yet
}

// For a row of `size` padlocks, before any is kept.
pub fn Pieces.new(size: Int) -> Pieces {
  var pieces = Pieces { room: [2; gate + 1], far_end: [0; gate + 1], links_left: size - 1 }
  pieces.room[post] = 1
  pieces.room[gate] = 1
  for index in 0..=gate { pieces.far_end[index] = u8(index) }
  pieces
}

// Keeps one more padlock shut, or returns none if no row could have it as well. `is_last` says that
// every other padlock of the row has been kept.
pub fn Pieces.keeping(self, from: PointIndex, to: PointIndex, is_last: Bool) -> Pieces? {
  (start, end) = (@far_end[from], @far_end[to])
  is_branch = @room[from] == 0 or @room[to] == 0
  is_loop = from == to or start == to
  shuts_the_gate = (start == post and end == gate) or (start == gate and end == post)
  links_left = @links_left - Int(@room[from] == 2) - Int(@room[to] == 2)
  if is_branch or is_loop or (shuts_the_gate and not is_last) or links_left < 0 { return none }

  var joined = Pieces { ..self, links_left }
  joined.room[from] -= 1
  joined.room[to] -= 1
  joined.far_end[start] = end
  joined.far_end[end] = start
  joined
}
