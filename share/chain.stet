// A gate's chain as an agent records it. The server and the page both use this.

pub const max_padlocks = 20

// There are enough numbers for each padlock to have two links of its own.
pub type LinkNumber = Int where 1 <= it <= 2 * max_padlocks

// What a padlock can be shut through. One end of the chain is fixed to the post, and the other to
// the gate.
pub type Point = post_end | link(LinkNumber) | gate_end

// Whose padlock it is. A company goes by its id.
pub type Owner = landowner | company(Text) | unknown

// Whatever tells a padlock from the others, such as a number that's stamped on it.
pub type Marking = Text where it.char_count() <= 20, "Keep the marking to 20 characters."

// `from` and `to` have no direction. They're the same for a padlock that hangs on a single link.
pub data Padlock { owner: Owner, from: Point, to: Point, marking: Marking = "" }

pub type Chain = List<Padlock> where it.size <= max_padlocks, "A chain has at most 20 padlocks."

pub fn Padlock.joins(self, a: Point, b: Point) -> Bool {
  (@from == a and @to == b) or (@from == b and @to == a)
}

pub fn is_unchanged(earlier: [Padlock], later: [Padlock]) -> Bool {
  claim result == hang_alike(earlier, later)

  (earlier + later).all(padlock => {
    earlier.count(it => it.matches(padlock)) == later.count(it => it.matches(padlock))
  })
}

fn Padlock.matches(self, other: Padlock) -> Bool {
  @owner == other.owner and @marking == other.marking and @joins(other.from, other.to)
}

// Whether the same padlocks join the same points, in whatever order they or their ends are written.
pub spec fn hang_alike(first: [Padlock], second: [Padlock]) -> Bool {
  every padlock: Padlock { count_like(first, padlock) == count_like(second, padlock) }
}

spec fn count_like(padlocks: [Padlock], padlock: Padlock) -> Int {
  turned = Padlock { ..padlock, from: padlock.to, to: padlock.from }
  padlocks.count(it => it == padlock or it == turned)
}

pub fn Point.label(self) -> Text {
  match self {
    :post_end => "Post end"
    :link(number) => "Link {number}"
    :gate_end => "Gate end"
  }
}
