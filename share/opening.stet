// Chooses which padlocks to open, so that the rest can stay as they are in one row.
import ./chain { Owner, Padlock }
import ./pieces { Pieces, PointIndex, index_of }

// `positions` has those of the padlocks to open, and `keys` has their owners, each once.
pub data Opening { positions: List<Int>, keys: List<Owner> }

// `size` is how many padlocks the row has, counting the new ones. Returns none if it can't be made
// without one of the `unavailable` keys.
pub fn cheapest(known: [Padlock], size: Int, unavailable: [Owner]) -> Opening? {
  owners = [Owner.landowner] + known.map(padlock => padlock.owner)
  locks = known.map(padlock => Lock {
    from: index_of(padlock.from),
    to: index_of(padlock.to),
    key: owners.find(padlock.owner) else panic("each padlock's owner is listed"),
    may_open: not unavailable.has(padlock.owner),
  })

  var choice = Choice {}, best: Choice? = none
  search(locks, size, 0, Pieces(size), edit choice, edit best)
  Choice { positions, keys } = try best
  Opening { positions, keys: keys.map(key => owners[key]) }
}

// A padlock with numbers for its points and its owner, which are quicker to compare.
data Lock { from: PointIndex, to: PointIndex, key: Int, may_open: Bool }

const landowners_key = 0

data Choice { positions: List<Int> = [], keys: List<Int> = [] }

fn Choice.is_cheaper_than(self, other: Choice) -> Bool {
  if @keys.size != other.keys.size { return @keys.size < other.keys.size }
  (@keys.has(landowners_key), @positions.size)
    < (other.keys.has(landowners_key), other.positions.size)
}

// Tries each way to go on from `choice`, which has settled the locks before `at` and left `kept`.
// Opening is tried before keeping, so of two that cost the same, the one that opens the earlier
// lock is found first, and stays the best.
fn search(
  locks: [Lock],
  size: Int,
  at: Int,
  kept: Pieces,
  edit choice: Choice,
  edit best: Choice?,
) {
  // A choice gets no cheaper by going on.
  if best is some(found) and not choice.is_cheaper_than(found) { return }
  if at == locks.size {
    best = copy choice
    return
  }

  lock = locks[at]
  if lock.may_open {
    is_new_key = not choice.keys.has(lock.key)
    choice.positions.push(at)
    if is_new_key { choice.keys.push(lock.key) }
    search(locks, size, at + 1, kept, edit choice, edit best)
    if is_new_key { _ = choice.keys.pop() }
    _ = choice.positions.pop()
  }

  is_last = at == size - 1 and choice.positions.is_empty()
  if kept.keeping(lock.from, lock.to, is_last) is some(longer) {
    search(locks, size, at + 1, longer, edit choice, edit best)
  }
}
