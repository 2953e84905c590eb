// Chooses which padlocks to open, so that the rest can stay as they are in one row.
import ./chain { Owner, Padlock }
import ./pieces
import ./pieces { Pieces, PointIndex, index_of }
import ./ways { Way }

// `positions` has those of the padlocks to open, and `keys` has their owners, each once.
pub data Opening { positions: List<Int>, keys: List<Owner> }

// `size` is how many padlocks the row has, counting the new ones. Returns none if it can't be made
// without one of the `unavailable` keys.
pub fn cheapest(known: [Padlock], size: Size, unavailable: [Owner]) -> Opening? {
  require known.size <= size

  claim every way: Way {
    if way.works(known, size, unavailable) {
      result is some(it)
        and way.is_no_better_than(it.keys.size, it.keys.has(:landowner), it.positions.size)
    }
  }

  claim if result is some(it) {
    it.keys.all_distinct(key => key)
      and it.positions.all_distinct(position => position)
      and (every position in it.positions {
        0 <= position < known.size and it.keys.has(known[position].owner)
      })
      and every key in it.keys {
        not unavailable.has(key) and any position in it.positions { known[position].owner == key }
      }
  }

  owners = [Owner.landowner] + known.map(padlock => padlock.owner)
  locks = known.map(padlock => Lock {
    from: index_of(padlock.from),
    to: index_of(padlock.to),
    key: owners.find(padlock.owner) else panic("each padlock's owner is listed"),
    may_open: not unavailable.has(padlock.owner),
  })

  puzzle = Puzzle { known, size, unavailable, owners, locks }
  var choice = Choice {}, best: Choice? = none
  puzzle.search(0, Pieces(size), edit choice, edit best)
  Choice { positions, keys } = try best
  Opening { positions, keys: keys.map(key => owners[key]) }
}

// A padlock with numbers for its points and its owner, which are quicker to compare. `key` is the
// owner's first position in `Puzzle.owners`.
data Lock { from: PointIndex, to: PointIndex, key: Int, may_open: Bool }

const landowners_key = 0

type Puzzle { known: [Padlock], size: Size, unavailable: [Owner], owners: [Owner], locks: [Lock] }
  claim @locks.size == @known.size <= @size and @owners.first() == Owner.landowner
  claim every i, lock in @locks {
    lock.from == index_of(@known[i].from)
      and lock.to == index_of(@known[i].to)
      and @owners.find(@known[i].owner) == lock.key
      and lock.may_open == not @unavailable.has(@known[i].owner)
  }

data Choice { positions: List<Int> = [], keys: List<Int> = [] }

fn Choice.is_cheaper_than(self, other: Choice) -> Bool {
  if @keys.size != other.keys.size { return @keys.size < other.keys.size }
  (@keys.has(landowners_key), @positions.size)
    < (other.keys.has(landowners_key), other.positions.size)
}

// Tries each way to go on from `choice`, which has settled the locks before `at` and left `kept`.
// Opening is tried before keeping, so of two that cost the same, the one that opens the earlier
// lock is found first, and stays the best.
fn Puzzle.search(self, at: Int, kept: Pieces, edit choice: Choice, edit best: Choice?) {
  proved require 0 <= at <= @locks.size and @allows(choice, at)
  proved require if best is some(found) { @allows(found, @locks.size) }
  claim terminates
  decreases @locks.size - at
  claim identical(choice, old choice)
  claim if best is some(found) { @allows(found, @locks.size) }
  claim every way: Way {
    if is_as_good(old best, way) or @leads_to(way, at, kept, old choice) { is_as_good(best, way) }
  }

  prove every way: Way {
    if @leads_to(way, at, kept, choice) { is_as_good(choice, way) }
  } by {
    if @leads_to(way, at, kept, choice) { costs_no_more(self, way, at, kept, choice) }
  }

  // A choice gets no cheaper by going on.
  if best is some(found) and not choice.is_cheaper_than(found) { return }
  if at == @locks.size {
    best = copy choice
    return
  }

  lock = @locks[at]
  is_last = at == @size - 1 and choice.positions.is_empty()
  next = kept.keeping(lock.from, lock.to, is_last)
  prove every way: Way {
    if @leads_to(way, at, kept, choice) { @goes_on(way, at, kept, next) }
  } by {
    if @leads_to(way, at, kept, choice) { each_way_goes_on(self, way, at, kept, choice, is_last) }
  }

  if lock.may_open {
    is_new_key = not choice.keys.has(lock.key)
    choice.positions.push(at)
    if is_new_key { choice.keys.push(lock.key) }

    // allow(deep-input): it goes one deeper for each of a chain's 20 padlocks.
    @search(at + 1, kept, edit choice, edit best)
    if is_new_key { _ = choice.keys.pop() }
    _ = choice.positions.pop()
  }

  if next is some(longer) { @search(at + 1, longer, edit choice, edit best) }
}

// ## Why the search misses nothing cheaper

// It opens only locks before `at` that may be opened, and has just their keys.
spec fn Puzzle.allows(self, choice: Choice, at: Int) -> Bool {
  choice.positions.all_distinct(position => position)
    and choice.keys.all_distinct(key => key)
    and (every position in choice.positions {
      0 <= position < min(at, @locks.size)
        and @locks[position].may_open
        and choice.keys.has(@locks[position].key)
    })
    and every key in choice.keys {
      any position in choice.positions { @locks[position].key == key }
    }
}

// The way works, and does as the search has with each lock before `at`.
spec fn Puzzle.leads_to(self, way: Way, at: Int, kept: Pieces, choice: Choice) -> Bool {
  way.works(@known, @size, @unavailable)
    and kept.are_part_of(way, at)
    and every position in 0..at { choice.positions.has(position) == way.opened.has(position) }
}

spec fn is_as_good(best: Choice?, way: Way) -> Bool {
  best is some(it)
    and way.is_no_better_than(it.keys.size, it.keys.has(landowners_key), it.positions.size)
}

proof fn costs_no_more(puzzle: Puzzle, way: Way, at: Int, kept: Pieces, choice: Choice) {
  require puzzle.allows(choice, at) and puzzle.leads_to(way, at, kept, choice)
  claim is_as_good(choice, way)

  pigeonhole(choice.positions, position => position, way.opened)
  prove every position in choice.positions { way.keys.has(puzzle.known[position].owner) } by {
    prove way.row.order.has(position)
  }

  pigeonhole(choice.keys, key => puzzle.owners.get(key) else :unknown, way.keys)
}

// The search has a branch for what the way does with the lock at `at`.
spec fn Puzzle.goes_on(self, way: Way, at: Int, kept: Pieces, next: Pieces?) -> Bool {
  if way.opened.has(at) {
    @locks.get(at)?.may_open == true and kept.are_part_of(way, at + 1)
  } else {
    next is some(longer) and longer.are_part_of(way, at + 1)
  }
}

proof fn each_way_goes_on(
  puzzle: Puzzle,
  way: Way,
  at: Int,
  kept: Pieces,
  choice: Choice,
  is_last: Bool,
) {
  require 0 <= at < puzzle.locks.size and puzzle.allows(choice, at)
  require puzzle.leads_to(way, at, kept, choice)
  require is_last == (at == puzzle.size - 1 and choice.positions.is_empty())
  claim puzzle.goes_on(
    way,
    at,
    kept,
    kept.keeping(puzzle.locks[at].from, puzzle.locks[at].to, is_last),
  )

  prove way.row.order.has(at)

  spec place = way.row.order.find(at) else 0
  if way.opened.has(at) {
    pieces.opening_changes_nothing(kept, way, puzzle.size, at, place)
  } else {
    prove choice.positions.is_empty() or way.opened.has(choice.positions[0])
    pieces.keeping_is_allowed(kept, way, puzzle.size, at, place, puzzle.known[at], is_last)
  }
}
