// Who can get through a gate. A party can exactly when taking off its own padlocks leaves the
// chain's two ends unconnected.
import ./chain { Owner, Padlock, Point }

pub fn gets_through(padlocks: [Padlock], party: Owner) -> Bool {
  claim result == not is_connected(padlocks, some(party))

  find_route(padlocks, some(party)) is none
}

// Whether the chain holds the gate shut while every padlock is on.
pub fn holds_shut(padlocks: [Padlock]) -> Bool {
  claim result == is_connected(padlocks, none)

  find_route(padlocks, none) is not none
}

// Returns a run of points that still ties the gate to its post once the padlocks of `opener` are
// off. That's the bypass that locks them out.
pub fn find_route(padlocks: [Padlock], opener: Owner?) -> List<Point>? {
  claim if result is some(route) { is_route(padlocks, opener, route) }
  claim (result is not none) == is_connected(padlocks, opener)

  // This has a way from the post to each point that has been reached so far.
  var ways = Map<Point, List<Point>>()
  ways[:post_end] = [:post_end]
  while next_step(padlocks, opener, ways) is some((reached, next)) {
    invariant ways.has(:post_end)
    invariant every end, way in ways { leads_to(padlocks, opener, way, end) }

    var way = ways.get(reached) else panic("a step starts from a point that has been reached")
    way.push(next)
    ways[next] = way
  }

  prove every route: List<Point> {
    if is_route(padlocks, opener, route) { ways.has(:gate_end) }
  } by {
    if is_route(padlocks, opener, route) {
      stays_within(padlocks, opener, ways, route, route.size - 1)
    }
  }

  ways.get(:gate_end)
}

// Finds a padlock that's still shut, and that leads from a point in `ways` to one that isn't.
fn next_step(
  padlocks: [Padlock],
  opener: Owner?,
  ways: Map<Point, List<Point>>,
) -> (Point, Point)? {
  claim if result is some((reached, next)) {
    ways.has(reached) and not ways.has(next) and are_joined(padlocks, opener, reached, next)
  } else {
    is_closed(padlocks, opener, ways)
  }

  for padlock in padlocks {
    if opener == padlock.owner { continue }
    if ways.has(padlock.from) and not ways.has(padlock.to) { return (padlock.from, padlock.to) }
    if ways.has(padlock.to) and not ways.has(padlock.from) { return (padlock.to, padlock.from) }
  }

  none
}

// ## What "connected" means
// These say it plainly for the claims above, and share no code with the search.

pub spec fn is_connected(padlocks: [Padlock], opener: Owner?) -> Bool {
  any route: List<Point> { is_route(padlocks, opener, route) }
}

pub spec fn is_route(padlocks: [Padlock], opener: Owner?, route: [Point]) -> Bool {
  leads_to(padlocks, opener, route, :gate_end)
}

spec fn leads_to(padlocks: [Padlock], opener: Owner?, way: [Point], end: Point) -> Bool {
  way.size > 0
    and way[0] == :post_end
    and way[way.size - 1] == end
    and every i in 1..way.size { are_joined(padlocks, opener, way[i - 1], way[i]) }
}

pub spec fn are_joined(padlocks: [Padlock], opener: Owner?, a: Point, b: Point) -> Bool {
  any padlock in padlocks {
    opener != some(padlock.owner)
      and ((padlock.from == a and padlock.to == b) or (padlock.from == b and padlock.to == a))
  }
}

// ## Why the search misses no route

spec fn is_closed(padlocks: [Padlock], opener: Owner?, ways: Map<Point, List<Point>>) -> Bool {
  every padlock in padlocks {
    opener == some(padlock.owner) or ways.has(padlock.from) == ways.has(padlock.to)
  }
}

// If no shut padlock leads out of the points that were reached, then no route does either.
proof fn stays_within(
  padlocks: [Padlock],
  opener: Owner?,
  ways: Map<Point, List<Point>>,
  route: [Point],
  at: Int,
) {
  require ways.has(:post_end) and is_closed(padlocks, opener, ways)
  require is_route(padlocks, opener, route) and 0 <= at < route.size
  claim ways.has(route[at])

  if at > 0 { stays_within(padlocks, opener, ways, route, at - 1) }
}

// ## What must never happen

// Nobody is told that they can open a shut gate on which they have no padlock.
pub proof fn nobody_gets_through_without_a_padlock(padlocks: [Padlock], party: Owner) {
  require holds_shut(padlocks) and every padlock in padlocks { padlock.owner != party }
  claim not gets_through(padlocks, party)
}

// Nobody is told that they can get through while someone else's padlock joins the two ends.
pub proof fn a_padlock_across_the_ends_locks_others_out(padlocks: [Padlock], party: Owner) {
  require any padlock in padlocks {
    padlock.owner != party and padlock.joins(:post_end, :gate_end)
  }

  claim not gets_through(padlocks, party)

  prove is_route(padlocks, some(party), [:post_end, :gate_end])
}
