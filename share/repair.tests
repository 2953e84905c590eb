import random
import ./chains { Sketch, ann, crew, gate_end, late_surprise, padlock, post_end, power, scattered }
import ./parties
import ./passage { gets_through, holds_shut }

fn planned(padlocks: Chain, needed: [Owner] = [ann, power, crew], without: [Owner] = []) -> Plan {
  :planned(found) = plan(padlocks, needed, without) else panic("there's no plan")
  expect_sound(padlocks, needed, found)
  found
}

fn moved(was: Padlock, from: Int, to: Int) -> Step { :move(was, padlock(was.owner, from, to)) }

// Follows the steps as an agent would, with just the keys and links that the plan says to bring.
fn expect_sound(padlocks: Chain, needed: [Owner], found: Plan) {
  var hanging: List<Padlock> = copy padlocks
  for step in found.steps {
    match step {
      :cut(it) => {
        expect it.owner is :unknown
        _ = hanging.remove(hanging.find(it) else panic("it isn't there to be cut"))
      }
      :move(was, becomes) => {
        expect found.keys.has(was.owner) and not was.joins(becomes.from, becomes.to)
        expect (becomes.owner, becomes.marking) == (was.owner, was.marking)
        _ = hanging.remove(hanging.find(was) else panic("it isn't there to be moved"))
        hanging.push(becomes)
      }
      :add(it) => {
        expect needed.has(it.owner) and not hanging.any(other => other.owner == it.owner)
        hanging.push(it)
      }
    }
  }

  expect hanging.size == found.row.size
  expect hanging.all(it => hanging.count(same => same == it) == found.row.count(same => same == it))
  expect holds_shut(hanging) and needed.all(party => gets_through(hanging, party))
  expect found.keys.all(key => found.steps.any(it => it is :move(was, _) and was.owner == key))

  // It's one row if it parts wherever a single padlock is taken off.
  for i, it in hanging {
    expect it.owner is not :unknown and not holds_shut(hanging[..i] + hanging[i + 1..])
  }

  recorded = rehang.used_links(padlocks)
  expect found.spare_links == rehang.used_links(hanging).filter(link => not recorded.has(link))
  expect found.spare_links.size == max(0, hanging.size - 1 - recorded.size)
}

test "a bypass is mended with one key, or with another if that one is unavailable" {
  bypass: Chain = [padlock(ann, post_end, 1), padlock(power, 1, 2), padlock(crew, 1, gate_end)]
  expect planned(bypass).steps == [moved(bypass[2], 2, gate_end)]
  expect planned(bypass, without: [crew]).steps == [moved(bypass[0], post_end, 2)]
  expect plan(bypass, [ann, power, crew], [crew, ann]) is :too_few_keys
}

test "two padlocks side by side take two keys and a spare link" {
  found =
    planned([padlock(ann, post_end, 1), padlock(power, post_end, 1), padlock(crew, 1, gate_end)])
  expect found.keys == [power, crew] and found.spare_links == [:link(2)]
  expect found.row[0] == padlock(ann, post_end, 1)
}

test "a new padlock takes a key, unless it can go where an unknown one was" {
  expect planned([padlock(ann, post_end, 1), padlock(power, 1, gate_end)]).steps
    == [moved(padlock(power, 1, gate_end), 1, 2), :add(padlock(crew, 2, gate_end))]
  stranger: Chain = [
    padlock(ann, post_end, 1),
    padlock(:unknown, 1, 2),
    padlock(power, 2, gate_end),
  ]
  expect planned(stranger, without: [ann, power, crew]).steps
    == [:cut(stranger[1]), :add(padlock(crew, 1, 2))]
}

test "one step cuts off a stranger's bypass, or closes a gap" {
  across: Chain = [
    padlock(ann, post_end, 1),
    padlock(power, 1, gate_end),
    padlock(:unknown, post_end, gate_end),
  ]
  expect planned(across, needed: [ann, power]).steps == [:cut(across[2])]
  expect planned([padlock(ann, post_end, 1), padlock(crew, 2, gate_end)], needed: [ann, crew]).steps
    == [moved(padlock(crew, 2, gate_end), 1, gate_end)]
}

test "three padlocks are opened with one key, though two would do with two keys" {
  found = planned([
    padlock(power, post_end, 1),
    padlock(power, 1, 2),
    padlock(ann, 2, gate_end),
    padlock(crew, post_end, 1),
    padlock(power, post_end, 3),
  ])
  expect (found.keys, found.steps.size, found.spare_links.size) == ([power], 3, 1)
}

test "a piece that has come loose goes back in whole, and a bare gate gets new padlocks" {
  loose: Chain = [
    padlock(ann, 7, 5),
    padlock(ann, 3, 7),
    padlock(power, post_end, post_end),
    padlock(crew, gate_end, gate_end),
  ]
  expect planned(loose).steps == [moved(loose[2], post_end, 5), moved(loose[3], 3, gate_end)]
  expect planned([]).row
    == [padlock(ann, post_end, 1), padlock(power, 1, 2), padlock(crew, 2, gate_end)]
  expect planned([padlock(ann, post_end, post_end)], needed: [ann]).row
    == [padlock(ann, post_end, gate_end)]
}

test "a full chain has a plan only if it lacks no padlock, or has an unknown one to cut off" {
  var full = List.filled(max_padlocks, padlock(power, post_end, gate_end))
  expect planned(full, needed: [power]).row.size == max_padlocks
  expect plan(full, [ann, power], each([], [power])) is :too_many_padlocks
  full[0].owner = :unknown
  expect planned(full, needed: [ann, power]).row.size == max_padlocks
}

test "the hardest chains of 20 padlocks get their plans" {
  everyone = [ann] + List.filled_by(19, i => Owner.company("{i}"))
  side_by_side =
    planned(everyone.map(owner => padlock(owner, post_end, gate_end)), needed: everyone)
  expect side_by_side.keys == everyone and side_by_side.spare_links.size == 19
  expect planned(scattered(everyone), needed: everyone).keys == everyone[1..12]
  expect planned(late_surprise(power, ann), needed: [ann, power]).steps.size == 2
}

type Sketches = List<Sketch> where it.size <= 18

test "a plan for a tangle can be followed, with the keys that are available" (
  sketches: Sketches,
  lacks_crews_key: Bool,
) {
  var padlocks: Chain = sketches.map(it => it.padlock([ann, power, crew, :unknown]))
  for i in 0..padlocks.size { padlocks[i].marking = "{i % 3}" }
  needed = parties.at_gate(["power"], padlocks)
  unavailable: List<Owner> = if lacks_crews_key { [crew] } else { [] }
  if lacks_crews_key and plan(padlocks, needed, unavailable) is :too_few_keys { return }
  expect not planned(padlocks, needed: needed, without: unavailable).keys
    .any(it => unavailable.has(it))
}

test "a plan for any chain can be followed" (padlocks: Chain) {
  // This leaves room for the landowner's padlock.
  first = padlocks[..min(padlocks.size, max_padlocks - 1)]
  _ = planned(first, needed: parties.at_gate([], first))
}

// Generated tangles keep few padlocks shut. These are rows with a few slips, which leave long
// pieces.
test "a plan for a row that was rehung carelessly can be followed" (seed: u32) {
  var dice = random.new(seed)
  var points = List.filled_by(2 * max_padlocks, i => Point.link(i + 1))
  dice.shuffle(edit points)
  size = 1 + dice.below(max_padlocks - 3)
  (points[0], points[size]) = (:post_end, :gate_end)

  owners = [ann, power, crew, Owner.company("fiber"), :unknown]
  var padlocks = List.filled_by(size, i => {
    Padlock { owner: owners[dice.below(owners.size)], from: points[i], to: points[i + 1] }
  })

  for _ in 0..dice.below(5) { padlocks[dice.below(size)].to = points[dice.below(size + 3)] }
  dice.shuffle(edit padlocks)
  _ = planned(padlocks, needed: parties.at_gate(["power", "crew"], padlocks))
}
