import ./chain { Point }
import ./chains { Sketch, ann, crew, gate_end, late_surprise, padlock, post_end, power, scattered }

fn opened(known: List<Padlock>, added: Int = 0, unavailable: List<Owner> = []) -> List<Int>? {
  cheapest(known, known.size + added, unavailable)?.positions
}

test "a row needs nothing opened, unless a new padlock has to go in" {
  row: List<Padlock> = [padlock(ann, post_end, 1), padlock(power, gate_end, 1)]
  expect opened(row) == some([])
  expect opened(row, added: 1) == some([1])
  expect opened([], added: 2) == some([])
}

test "fewer keys come first, even if one is the landowner's" {
  expect opened([
    padlock(power, post_end, 1),
    padlock(crew, 2, gate_end),
    padlock(ann, post_end, gate_end),
  ]) == some([2])
}

// This takes either the middle padlock, or one of Valley Power's on each side of it.
fn two_forks(middle: Owner) -> List<Padlock> {
  [(post_end, 1), (1, 3), (2, 4), (2, gate_end)].map(((from, to)) => padlock(power, from, to))
    + [padlock(middle, 1, 2)]
}

test "the landowner is spared next, even if that opens more padlocks" {
  expect opened(two_forks(ann)) == some([0, 2])
}

test "then the fewest are opened, and then the earliest" {
  expect opened(two_forks(crew)) == some([4])
  expect opened([padlock(crew, post_end, 1), padlock(power, post_end, 1)]) == some([0])
}

test "a padlock whose key is unavailable stays shut" {
  pair: List<Padlock> = [padlock(ann, post_end, 1), padlock(power, post_end, 1)]
  expect opened(pair, unavailable: [power]) == some([0])
  expect opened(pair, unavailable: [power, ann]) is none
}

test "the hardest chains of 20 padlocks are solved" {
  companies = List.filled_by(20, i => Owner.company("{i}"))
  expect opened(scattered(companies)) == List.filled_by(11, i => i)
  expect opened(late_surprise(power, crew)) == some([0, 19])
}

// ## A plain model
// It lays out every row that there is, and knows nothing of pieces or of cutting a search short.

// Every run of `size` different links, from the post to the gate.
fn every_row(links: [Point], size: Int, start: List<Point> = [:post_end]) -> List<List<Point>> {
  if start.size == size { return [start + [Point.gate_end]] }
  links.filter(it => not start.has(it)).flat_map(it => every_row(links, size, start + [it]))
}

// The positions that the ticket says to open.
fn model_opening(known: [Padlock], size: Int, unavailable: [Owner]) -> List<Int>? {
  var links = known.flat_map(it => [it.from, it.to]).filter(it => it is :link(_))
  links = Set.of(links).keys()
  spares = List.filled_by(max(0, size - 1 - links.size), i => Point.link(30 + i))

  // Each place in a row can keep any one of the padlocks that are there now, or none of them.
  var ways = Set<List<Int>>()
  for row in every_row(links + spares, size) {
    var openings: List<List<Int>> = [List.filled_by(known.size, i => i)]
    for place in 0..size {
      there =
        List.filled_by(known.size, i => i).filter(i => known[i].joins(row[place], row[place + 1]))
      openings += openings.flat_map(it => there.map(kept => it.filter(i => i != kept)))
    }

    for opening in openings { ways.add(opening) }
  }

  ways.keys().filter(way => way.all(i => not unavailable.has(known[i].owner))).min_by(way => {
    keys = Set.of(way.map(i => known[i].owner))
    (keys.size, keys.has(:landowner), way.size, copy way)
  })
}

type Sketches = List<Sketch> where it.size <= 6

test "agrees with the model on tangles" (
  sketches: Sketches,
  adds_one: Bool,
  is_missing: (Bool, Bool, Bool),
) {
  set_time_limit(2m)
  owners = [ann, power, crew, Owner.company("fiber")]
  known = sketches.map(it => it.padlock(owners))
  size = max(1, known.size + Int(adds_one))
  marks = [is_missing.0, is_missing.1, is_missing.2]
  for unavailable in [List<Owner>(), [0, 1, 2].filter(i => marks[i]).map(i => owners[i])] {
    expect cheapest(known, size, unavailable)?.positions == model_opening(known, size, unavailable)
  }
}

test "agrees with the model on every way to hang three padlocks on four links" {
  set_time_limit(2m)
  points = [post_end, 1, 2, 3, 4, gate_end]
  places = points.flat_map(from => points.filter(to => from <= to).map(to => (from, to)))
  size = each(3, 4)
  for first in places {
    for second in places {
      for third in places {
        known = [
          padlock(power, first.0, first.1),
          padlock(ann, second.1, second.0),
          padlock(crew, third.0, third.1),
        ]
        expect cheapest(known, size, [])?.positions == model_opening(known, size, [])
      }
    }
  }
}
