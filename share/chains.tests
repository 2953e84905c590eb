// Chains for tests, both written out and generated.
import ./chain { Chain, Owner, Padlock, Point, max_padlocks }

pub const ann = Owner.landowner
pub const power = Owner.company("power")
pub const crew = Owner.company("crew")

// A test gives a link by its number, and an end by one of these, which no link has.
pub const post_end = 0
pub const gate_end = 2 * max_padlocks + 1

pub fn point(number: Int) -> Point {
  if number == post_end {
    :post_end
  } else if number == gate_end {
    :gate_end
  } else {
    :link(number)
  }
}

pub fn padlock(owner: Owner, from: Int, to: Int) -> Padlock {
  Padlock { owner, from: point(from), to: point(to) }
}

// The landowner and this company both get through.
pub fn row_of_both(company: Owner) -> Chain {
  [padlock(:landowner, post_end, 1), padlock(company, 1, gate_end)]
}

// They both get through, and so does a stranger.
pub fn with_stranger(company: Owner) -> Chain {
  [padlock(:landowner, post_end, 1), padlock(:unknown, 1, 2), padlock(company, 2, gate_end)]
}

// Their two padlocks don't meet, so the gate isn't held shut.
pub fn in_pieces(company: Owner) -> Chain {
  [padlock(:landowner, post_end, 1), padlock(company, 2, gate_end)]
}

// This locks out any company that's listed.
pub fn landowner_alone(marking: Str = "") -> Chain {
  [Padlock { ..padlock(:landowner, post_end, gate_end), marking }]
}

// ## The chains that take longest to plan for

// No two padlocks share a link, so any nine can stay.
pub fn scattered(owners: [Owner]) -> List<Padlock> {
  List.filled_by(20, i => padlock(owners[i], 2 * i + 1, 2 * i + 2))
}

// Any of the first 19 can stay, and only the last shows that a second key is needed.
pub fn late_surprise(first: Owner, last: Owner) -> List<Padlock> {
  List.filled_by(19, i => padlock(first, i + 1, i + 2)) + [padlock(last, 1, 1)]
}

// ## Generated chains

// Few points and few owners make for tangled chains.
pub data Drawn {
  owner: Int where 0 <= it <= 2,
  from: Int where 0 <= it <= 5,
  to: Int where 0 <= it <= 5,
}

pub fn tangle(drawn: [Drawn]) -> Chain {
  points = [post_end, gate_end, 1, 2, 3, 4]
  drawn[..min(drawn.size, max_padlocks)].map(it => {
    padlock([ann, power, crew][it.owner], points[it.from], points[it.to])
  })
}

// For plans, which need a fourth owner of the test's choosing, and a fifth link.
pub data Sketch {
  owner: Int where 0 <= it <= 3,
  from: Int where 0 <= it <= 6,
  to: Int where 0 <= it <= 6,
}

pub fn Sketch.padlock(self, owners: [Owner]) -> Padlock {
  points = [post_end, gate_end, 1, 2, 3, 4, 5]
  padlock(owners[@owner], points[@from], points[@to])
}
