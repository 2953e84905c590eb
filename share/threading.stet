// Puts the points of a row in order, around the padlocks that stay shut.
import ./chain { Padlock, Point }

// The piece that hangs from the post comes first, and the gate's comes last. Between them go the
// loose pieces, and then as many of the `free` links as a row of `size` padlocks still needs.
// `kept` has to fit in such a row.
pub fn points_in_order(kept: [Padlock], size: Int, free: [Point]) -> List<Point> {
  var points = piece_from(kept, :post_end)
  if points.has(:gate_end) { return points }

  last_piece = piece_from(kept, :gate_end).reversed()
  ends = kept.flat_map(padlock => [padlock.from, padlock.to])
  for point in ends {
    ends_a_piece = ends.count(other => other == point) == 1
    if ends_a_piece and not points.has(point) and not last_piece.has(point) {
      points.append(piece_from(kept, point))
    }
  }

  unused = free.filter(link => not ends.has(link))
  points.extend(unused[..size + 1 - points.size - last_piece.size])
  points + last_piece
}

fn piece_from(kept: [Padlock], start: Point) -> List<Point> {
  var piece: List<Point> = [start]
  while kept.first_where(it => piece.has(it.from) != piece.has(it.to)) is some(next) {
    piece.push(if piece.has(next.from) { next.to } else { next.from })
  }

  piece
}
