// Why a gate needs a visit.
import ./chain { Padlock }
import ./parties
import ./passage

// The most urgent comes first.
pub table Reason  | label: Str {
  locked_out      | "Locks someone out"
  standing_open   | "Not held shut"
  reported        | "Trouble reported"
  unknown_padlock | "Unknown padlock"
  never_recorded  | "Never recorded"
  overdue         | "Not seen for a year"
}

const time_between_checks = 24h * 365

// A chain as it was last recorded, and how long ago that was.
pub data Sighting { padlocks: List<Padlock>, age: Duration }

pub data Facts { companies: List<Text>, latest: Sighting?, has_open_report: Bool }

pub fn to_visit(facts: Facts) -> List<Reason> {
  // A gate is said to lock someone out exactly when it does.
  claim result.has(:locked_out)
    == (facts.latest is some(seen)
      and any party in parties.at_gate(facts.companies, seen.padlocks) {
        passage.is_connected(seen.padlocks, some(party))
      })

  // So it is with each other reason, and the most urgent comes first.
  claim result.has(:standing_open)
    == (facts.latest is some(seen) and not passage.is_connected(seen.padlocks, none))
  claim result.has(:reported) == facts.has_open_report
  claim result.has(:unknown_padlock)
    == (facts.latest is some(seen) and any padlock in seen.padlocks { padlock.owner is :unknown })
  claim result.has(:never_recorded) == (facts.latest is none)
  claim result.has(:overdue) == (facts.latest is some(seen) and seen.age >= 8760h)
  claim every i in 1..result.size { Int(result[i - 1]) < Int(result[i]) }

  Reason.all.filter(reason => applies(reason, facts))
}

// Whether a gate with these reasons has a chain to rehang.
pub fn call_for_repair(found: [Reason]) -> Bool {
  found.has(:locked_out) or found.has(:standing_open)
}

fn applies(reason: Reason, facts: Facts) -> Bool {
  if reason is :reported { return facts.has_open_report }
  seen = facts.latest else return reason is :never_recorded
  match reason {
    :locked_out => not parties.locked_out(facts.companies, seen.padlocks).is_empty()
    :standing_open => not passage.holds_shut(seen.padlocks)
    :unknown_padlock => seen.padlocks.any(padlock => padlock.owner is :unknown)
    :overdue => seen.age >= time_between_checks
    :reported | :never_recorded => false
  }
}
