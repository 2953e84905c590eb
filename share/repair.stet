// The plan for putting a faulty chain right: which padlocks to open, and where each then goes.
import ./chain { Chain, Owner, Padlock, Point, max_padlocks }
import ./opening
import ./passage { is_connected }
import ./rehang
import ./threading
import ./ways
import ./ways { Row, Way }

pub type Step = cut(Padlock) | move(was: Padlock, becomes: Padlock) | add(Padlock)

// `row` has the known padlocks in the record's order, and then the new ones.
pub data Plan { keys: List<Owner>, spare_links: List<Point>, steps: List<Step>, row: Chain }

pub type Outcome = planned(Plan) | too_many_padlocks | too_few_keys

// Plans one row that lets all of `needed` through, and opens no padlock of the `unavailable`.
pub fn plan(padlocks: Chain, needed: [Owner], unavailable: [Owner]) -> Outcome {
  require not needed.is_empty() and not needed.has(:unknown)

  spec named = padlocks.filter(it => it.owner is not :unknown)
  spec lacking = needed.filter(owner => not padlocks.any(it => it.owner == owner))
  spec count = named.size + lacking.size
  claim (result is :too_many_padlocks) == (count > max_padlocks)

  // Following the steps gives the row, which holds the gate shut and lets every party through.
  claim if result is :planned(it) { turn_into(it.steps, padlocks, it.row) }
  claim if result is :planned(it) {
    ways.is_one_row(it.row)
      and is_connected(it.row, none)
      and every owner in needed { not is_connected(it.row, some(owner)) }
  }

  // The row has every known padlock, a new one for each party that lacks one, and no others.
  claim if result is :planned(it) {
    it.row.size == count
      and (every i, was in named { is_same_lock(it.row[i], was) })
      and every i, owner in lacking { it.row[named.size + i].owner == owner }
  }

  // No known padlock is cut, and none is moved without its key, which has to be available.
  claim if result is :planned(it) {
    (every step in it.steps { step.can_be_done_with(it.keys) })
      and (every i, was in named { it.row[i] == was or it.keys.has(was.owner) })
      and every key in it.keys { not unavailable.has(key) }
  }

  // If there's any way to make such a row then there's a plan, and that way is no better.
  claim every way: Way {
    if count <= max_padlocks and way.works(named, count, unavailable) {
      result is :planned(it)
        and way.is_no_better_than(
          it.keys.size,
          it.keys.has(:landowner),
          it.steps.count(step => step is :move(_, _)),
        )
    }
  }

  // In the row, an unknown padlock would let a stranger through.
  known = padlocks.filter(padlock => padlock.owner is not :unknown)
  missing = needed.filter(owner => not padlocks.any(padlock => padlock.owner == owner))
  size = known.size + missing.size
  if size > max_padlocks { return :too_many_padlocks }
  chosen = opening.cheapest(known, size, unavailable) else return :too_few_keys

  var kept = List<Padlock>()
  for position, padlock in known {
    if not chosen.positions.has(position) { kept.push(padlock) }
  }

  (recorded, spare) = (rehang.used_links(padlocks), rehang.spare_links(padlocks))
  points = threading.points_in_order(kept, size, recorded + spare)
  (rehanging, row) = fill_gaps(known, chosen.positions, missing, threading.gaps_in(points, kept))
  if not threading.runs_through(row, points) { panic("the padlocks that stay shut fit in a row") }
  prove every owner in needed {
    any hung in row { hung.owner == owner }
  } by {
    if missing.find(owner) is some(at) {
      prove row[known.size + at].owner == owner
    } else {
      prove known.find_where(it => it.owner == owner) is some(at) and row[at].owner == owner
    }
  }

  proof ways.a_row_serves_its_owners(row)

  cuts = cuts_for(padlocks)
  proof one_after_another(cuts, rehanging, padlocks, known, row)
  spare_links = spare.filter(link => points.has(link))
  :planned(Plan { keys: chosen.keys, spare_links, steps: cuts + rehanging, row })
}

fn cuts_for(padlocks: [Padlock]) -> List<Step> {
  claim turn_into(result, padlocks, padlocks.filter(it => it.owner is not :unknown))
  claim every step in result { step is :cut(it) and it.owner is :unknown }

  var cuts = List<Step>()
  for at, padlock in padlocks {
    invariant turn_into(cuts, padlocks[..at], padlocks[..at].filter(it => it.owner is not :unknown))

    if padlock.owner is :unknown { cuts.push(:cut(padlock)) }
  }

  cuts
}

// Puts the opened padlocks in the gaps, and then the new ones. Returns those steps, and the result.
fn fill_gaps(
  known: [Padlock],
  opened: [Int],
  missing: [Owner],
  gaps: [(Point, Point)],
) -> (List<Step>, List<Padlock>) {
  proved require opened.all_distinct(it => it)
  claim turn_into(result.0, known, result.1) and result.1.size == known.size + missing.size
  claim result.0.count(step => step is :move(_, _)) <= opened.size
  claim every i, was in known {
    is_same_lock(result.1[i], was) and (opened.has(i) or result.1[i] == was)
  }

  claim every i, owner in missing { result.1[known.size + i].owner == owner }
  claim every step in result.0 {
    step is :add(_)
      or (step is :move(was, becomes)
        and is_same_lock(becomes, was)
        and any i in opened { known.get(i) == was })
  }

  var steps = List<Step>(), row = List<Padlock>()
  for position, padlock in known {
    invariant turn_into(steps, known[..position], row) and row.size == position
    invariant steps.size == opened.count(it => 0 <= it < position)
    invariant every i in 0..position {
      is_same_lock(row[i], known[i]) and (opened.has(i) or row[i] == known[i])
    }

    if opened.has(position) {
      (from, to) = gaps[steps.size]
      moved = Padlock { ..padlock, from, to }
      steps.push(:move(padlock, moved))
      row.push(moved)
    } else {
      row.push(padlock)
    }
  }

  for at, owner in missing {
    invariant turn_into(steps, known, row) and row.size == known.size + at

    (from, to) = gaps[steps.size]
    steps.push(:add(Padlock { owner, from, to }))
    row.push(Padlock { owner, from, to })
  }

  (steps, row)
}

// ## What following the steps means

// Each padlock that they take off was there before, and what's left with those that they hang is
// what's there after. So they can be followed in any order.
spec fn turn_into(steps: [Step], before: [Padlock], after: [Padlock]) -> Bool {
  every padlock: Padlock {
    taken_off = steps.count(
      step => (step is :cut(it) and it == padlock) or (step is :move(was, _) and was == padlock)
    )
    hung = steps.count(
      step => (step is :add(it) and it == padlock)
        or (step is :move(_, becomes) and becomes == padlock)
    )
    left = before.count(it => it == padlock) - taken_off
    left >= 0 and after.count(it => it == padlock) == left + hung
  }
}

proof fn one_after_another(
  cuts: [Step],
  rest: [Step],
  before: [Padlock],
  between: [Padlock],
  after: [Padlock],
) {
  require every step in cuts { step is :cut(_) }
  require turn_into(cuts, before, between) and turn_into(rest, between, after)
  claim turn_into(cuts + rest, before, after)
}

spec fn is_same_lock(one: Padlock, other: Padlock) -> Bool {
  one.owner == other.owner and one.marking == other.marking
}

spec fn Step.can_be_done_with(self, keys: [Owner]) -> Bool {
  match self {
    :cut(it) => it.owner is :unknown
    :move(was, becomes) => keys.has(was.owner) and is_same_lock(becomes, was)
    :add(_) => true
  }
}
