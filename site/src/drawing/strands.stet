// Pulls a chain apart into strands, which are runs of padlocks that can each be drawn in a line.
import /share/chain { Padlock, Point }

// A padlock that hangs on a single link is given a loose end of its own, by its position in the
// chain. Every padlock then has two different ends.
pub type Node = point(Point) | loose_end(Int)

pub const post = Node.point(:post_end)
pub const gate = Node.point(:gate_end)

// `padlocks` has positions in the chain, and each lies between a node and the next.
pub data Strand { nodes: List<Node>, padlocks: List<Int> = [] }

pub fn Strand.start(self) -> Node { @nodes[0] }
pub fn Strand.end(self) -> Node { @nodes[@nodes.size - 1] }

pub fn Strand.reversed(self) -> Strand {
  Strand { nodes: @nodes.reversed(), padlocks: @padlocks.reversed() }
}

// `main` runs from the post to the gate, and is in two pieces if they aren't connected. Only the
// ends of a side strand can be part of an earlier one.
pub data Strands { main: List<Strand>, side: List<Strand> }

pub fn split(padlocks: [Padlock]) -> Strands {
  var splitter = Splitter { unused: Map(), taken: [post, gate] }
  for position, padlock in padlocks {
    is_hanging = padlock.from == padlock.to
    far_end = if is_hanging { Node.loose_end(position) } else { Node.point(padlock.to) }
    splitter.unused[position] = (:point(padlock.from), far_end)
  }

  var strands = Strands { main: [splitter.take_from(post)], side: [] }
  if strands.main[0].end() != gate { strands.main.push(splitter.take_from(gate).reversed()) }
  while splitter.next_start() is some(start) { strands.side.push(splitter.take_from(start)) }
  strands
}

// `unused` has the two ends of each padlock that isn't in a strand yet.
type Splitter { unused: Map<Int, (Node, Node)>, taken: List<Node> }

fn Splitter.take_from(edit self, start: Node) -> Strand {
  strand = @best_extension(Strand { nodes: [start] })
  @unused.retain((position, _) => not strand.padlocks.has(position))
  @taken.extend(strand.nodes)
  strand
}

// A strand that rejoins the chain is better than one that dangles, and then a longer one is better.
// This tries every way on, which is quick for the few padlocks that a chain may have.
fn Splitter.best_extension(self, strand: Strand) -> Strand {
  if @rejoins(strand) { return strand }
  var best = copy strand
  for position, (a, b) in @unused {
    next = if a == strand.end() { b } else if b == strand.end() { a } else { continue }
    if strand.nodes.has(next) { continue }
    var longer = copy strand
    longer.nodes.push(next)
    longer.padlocks.push(position)
    candidate = @best_extension(longer)
    if (@rejoins(candidate), candidate.nodes.size) > (@rejoins(best), best.nodes.size) {
      best = candidate
    }
  }

  best
}

fn Splitter.rejoins(self, strand: Strand) -> Bool {
  not strand.padlocks.is_empty() and @taken.has(strand.end())
}

// Padlocks that hang from the chain come first, and then any that aren't attached to it at all.
fn Splitter.next_start(self) -> Node? {
  ends = @unused.values().flat_map(((a, b)) => [a, b])
  if @taken.first_where(node => ends.has(node)) is some(attached) { return attached }
  ends.min_by(node => ends.count(other => other == node))
}
