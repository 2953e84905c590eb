// The plan for putting a faulty chain right: which padlocks to open, and where each then goes.
import ./chain { Chain, Owner, Padlock, Point, max_padlocks }
import ./opening
import ./rehang
import ./threading

pub type Step = cut(Padlock) | move(was: Padlock, becomes: Padlock) | add(Padlock)

// `row` has the known padlocks in the record's order, and then the new ones.
pub data Plan { keys: List<Owner>, spare_links: List<Point>, steps: List<Step>, row: Chain }

pub type Outcome = planned(Plan) | too_many_padlocks | too_few_keys

// Plans one row that lets all of `needed` through, and opens no padlock of the `unavailable`.
pub fn plan(padlocks: Chain, needed: [Owner], unavailable: [Owner]) -> Outcome {
  // In the row, an unknown padlock would let a stranger through.
  known = padlocks.filter(padlock => padlock.owner is not :unknown)
  missing = needed.filter(owner => not known.any(padlock => padlock.owner == owner))
  size = known.size + missing.size
  if size > max_padlocks { return :too_many_padlocks }
  chosen = opening.cheapest(known, size, unavailable) else return :too_few_keys

  var kept = List<Padlock>()
  for position, padlock in known {
    if not chosen.positions.has(position) { kept.push(padlock) }
  }

  (recorded, spare) = (rehang.used_links(padlocks), rehang.spare_links(padlocks))
  points = threading.points_in_order(kept, size, recorded + spare)
  var gaps = gaps_in(points, kept).reversed()

  var steps = padlocks.filter(padlock => padlock.owner is :unknown).map(it => Step.cut(it))
  var row = List<Padlock>()
  for position, padlock in known {
    if not chosen.positions.has(position) {
      row.push(padlock)
      continue
    }

    (from, to) = gaps.pop() else panic("there's a gap for each loose padlock")
    row.push(Padlock { ..padlock, from, to })
    steps.push(:move(padlock, Padlock { ..padlock, from, to }))
  }

  for owner in missing {
    (from, to) = gaps.pop() else panic("there's a gap for each loose padlock")
    row.push(Padlock { owner, from, to })
    steps.push(:add(Padlock { owner, from, to }))
  }

  :planned(Plan { keys: chosen.keys, spare_links: spare.filter(it => points.has(it)), steps, row })
}

// The neighboring points that no kept padlock joins, from the post to the gate.
fn gaps_in(points: [Point], kept: [Padlock]) -> List<(Point, Point)> {
  List
    .filled_by(points.size - 1, i => (points[i], points[i + 1]))
    .filter(((from, to)) => not kept.any(padlock => padlock.joins(from, to)))
}
