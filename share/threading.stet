// Puts the points of a row in order, around the padlocks that stay shut.
import ./chain { Padlock, Point }
import ./ways
import ./ways { Row }

// The piece that hangs from the post comes first, and the gate's comes last. Between them go the
// loose pieces, and then as many of the `free` links as a row of `size` padlocks still needs.
// `kept` has to fit in such a row.
pub fn points_in_order(kept: [Padlock], size: Int, free: [Point]) -> List<Point> {
  var points = piece_from(kept, :post_end)
  if points.has(:gate_end) { return points }

  last_piece = piece_from(kept, :gate_end).reversed()
  ends = kept.flat_map(padlock => [padlock.from, padlock.to])
  for point in ends {
    ends_a_piece = ends.count(other => other == point) == 1
    if ends_a_piece and not points.has(point) and not last_piece.has(point) {
      points.append(piece_from(kept, point))
    }
  }

  unused = free.filter(link => not ends.has(link))
  points.extend(unused[..size + 1 - points.size - last_piece.size])
  points + last_piece
}

fn piece_from(kept: [Padlock], start: Point) -> List<Point> {
  var piece: List<Point> = [start]
  while kept.first_where(it => piece.has(it.from) != piece.has(it.to)) is some(next) {
    piece.push(if piece.has(next.from) { next.to } else { next.from })
  }

  piece
}

// The neighboring points that no kept padlock joins, from the post to the gate.
pub fn gaps_in(points: [Point], kept: [Padlock]) -> List<(Point, Point)> {
  List
    .filled_by(points.size - 1, i => (points[i], points[i + 1]))
    .filter(((from, to)) => not kept.any(padlock => padlock.joins(from, to)))
}

// Nothing is proved of the code above, so this checks each row that comes of it.
pub fn runs_through(padlocks: [Padlock], points: List<Point>) -> Bool {
  claim if result { ways.is_one_row(padlocks) }

  size = padlocks.size
  if points.size != size + 1 or points[0] != :post_end or points[size] != :gate_end { return false }
  if Set.of(points).size != points.size { return false }

  var order = List<Int>()
  for place in 0..size {
    invariant order.size == place
    invariant every i, position in order {
      0 <= position < size and padlocks[position].joins(points[i], points[i + 1])
    }

    order.push(
      padlocks.find_where(it => it.joins(points[place], points[place + 1])) else return false
    )
  }

  proof pigeonhole_in_range(order, it => it, 0, size)
  prove Row { points, order }.is_made_of(padlocks)
  true
}
