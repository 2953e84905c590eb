// Lays a chain out on a grid. The longest way from the post to the gate runs along lane 0, and each
// other strand has a lane above or below it, so that a bypass shows as a loop around what it skips.
import /share/chain { Padlock, Point }
import ./strands
import ./strands { Node, Strand, gate, post }

pub data Spot { column: Int, lane: Int }

// `position` is the padlock's in the chain. It sits in `lane`, halfway from `left` to `right`, and
// `leads` has the points that it's shut through.
pub data PlacedPadlock { key position: Int, lane: Int, left: Spot, right: Spot, leads: List<Spot> }

// The post is at column 0, and the gate at `last_column`.
pub data Placement {
  points: Map<Point, Spot> = Map(),
  padlocks: List<PlacedPadlock> = [],
  last_column: Int,
  top_lane: Int = 0,
  bottom_lane: Int = 0,
}

pub fn lay_out(padlocks: [Padlock]) -> Placement {
  pieces = strands.split(padlocks)
  var grid = Grid {}
  for column, node in pieces.main.flat_map(strand => strand.nodes) { grid.columns[node] = column }
  for strand in pieces.side { grid.make_room_for(strand) }
  grid.move_ends_outside()

  var placement = Placement { last_column: grid.column(gate) }
  for strand in pieces.main { grid.place(strand, 0, edit placement) }
  for strand in pieces.side { grid.place(strand, grid.free_lane(strand), edit placement) }
  placement.padlocks.sort_by(padlock => padlock.position)
  placement
}

// The part of a lane that a strand fills, in half columns.
data Stretch { from: Int, to: Int }

// Every node is given its column before any is given a lane.
type Grid {
  columns: Map<Node, Int> = Map(),
  lanes: Map<Node, Int> = Map(),
  filled: List<(Int, Stretch)> = [],  // by lane
}

fn Grid.column(self, node: Node) -> Int { @columns.get(node) else panic("it has no column yet") }

// ## Columns

fn Grid.make_room_for(edit self, strand: Strand) {
  if not @columns.has(strand.start()) { @columns[strand.start()] = 0 }
  if not @columns.has(strand.end()) { return @let_dangle(strand) }
  is_backward = @column(strand.start()) > @column(strand.end())
  @bridge(if is_backward { strand.reversed() } else { strand })
}

fn Grid.let_dangle(edit self, strand: Strand) {
  (start, step) = (@column(strand.start()), if strand.start() == gate { -1 } else { 1 })
  for i, node in strand.nodes { @columns[node] = start + i * step }
}

// Pushes the strand's two ends apart until its padlocks fit between them.
fn Grid.bridge(edit self, strand: Strand) {
  (left, right) = (@column(strand.start()), @column(strand.end()))
  spare = right - left - strand.padlocks.size
  if spare < 0 {
    for node in @columns.keys() {
      is_pushed = node == strand.end() or @column(node) >= max(right, left + 1)
      if is_pushed { @columns[node] = @column(node) - spare }
    }
  }

  for i in 1..strand.padlocks.size { @columns[strand.nodes[i]] = left + i + max(spare, 0) / 2 }
}

// Nothing may be drawn behind the post or the gate.
fn Grid.move_ends_outside(edit self) {
  others = @columns.keys().filter(node => node != post and node != gate).map(node => @column(node))
  first = min(@column(post), (others.min() else 1) - 1)
  @columns[gate] = max(@column(gate), (others.max() else 0) + 1)
  @columns[post] = first
  for node in @columns.keys() { @columns[node] = @column(node) - first }
}

// ## Lanes

// An end that's in the strand's own lane takes up a little more of it than one that curves away.
fn Grid.stretch(self, strand: Strand) -> Stretch {
  halves = strand.nodes.flat_map(node => {
    (middle, margin) = (2 * @column(node), if @lanes.has(node) { 0 } else { 1 })
    [middle - margin, middle + margin]
  })

  Stretch { from: halves.min() else never, to: halves.max() else never }
}

// Finds the nearest lane with room, trying below before above.
fn Grid.free_lane(self, strand: Strand) -> Int {
  (wanted, near) = (@stretch(strand), @lanes.get(strand.start()) else 0)
  var distance = 1
  loop {
    for lane in [near + distance, near - distance] {
      is_taken = @filled.any(
        ((other, used)) => other == lane and used.from < wanted.to and wanted.from < used.to
      )
      if lane != 0 and not is_taken { return lane }
    }

    distance += 1
  }
}

fn Grid.place(edit self, strand: Strand, lane: Int, edit placement: Placement) {
  @filled.push((lane, @stretch(strand)))
  (placement.top_lane, placement.bottom_lane) =
    (min(placement.top_lane, lane), max(placement.bottom_lane, lane))

  var spots = List<Spot>()
  for node in strand.nodes {
    spot = Spot { column: @column(node), lane: @lanes.get_or_insert(node, lane) }
    if node is :point(point) { placement.points[point] = spot }
    spots.push(spot)
  }

  for i, position in strand.padlocks {
    ends = [spots[i], spots[i + 1]].sorted_by(spot => spot.column)
    leads = [i, i + 1].filter(end => strand.nodes[end] is :point(_)).map(end => spots[end])
    placement.padlocks.push(PlacedPadlock { position, lane, left: ends[0], right: ends[1], leads })
  }
}
