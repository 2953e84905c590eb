// A gate's records, newest first, with whom each one locked out or let back in.
import server/backend { User }
import ../share/parties
import ./access
import ./access { VisibleGate }
import ./gate_file { Arrangement, arrangement, party }
import ./state { State }

pub type Change = first_record | same_chain | rehung

// The two lists have the names of the parties who fare differently than in the record before.
pub data Entry {
  arrangement: Arrangement,
  change: Change,
  locked_out: List<Text>,
  let_back_in: List<Text>,
}

// `older` is what to pass as `newest` for the next page, if there is one.
pub data History { gate_name: Text, entries: List<Entry> = [], older: Int? }

const page_size = 10

export query page(user: User, db: State, id: Text, newest: Int?) -> History {
  gate = access.gate(db, user, id)
  count = gate.record_count(db)
  last = (newest else count).clamp(0, count)
  skipped = max(0, last - page_size)
  var history = History {
    gate_name: gate.saved.name,
    older: if skipped > 0 { skipped } else { none },
  }

  for number in reverse skipped + 1..=last { history.entries.push(entry(db, gate, number)) }
  history
}

fn entry(db: State, gate: VisibleGate, number: Int) -> Entry {
  record = gate.record(db, number) else panic("records are numbered without gaps")
  previous = gate.record(db, number - 1)
  is_out = parties.locked_out(record.companies, record.chain)
  was_out = previous.map(it => parties.locked_out(it.companies, it.chain)) else []

  // A company that has left the gate is no longer locked out, but it hasn't been let in either.
  is_in = parties.at_gate(record.companies, record.chain).filter(it => not is_out.has(it))
  Entry {
    arrangement: arrangement(db, gate, number, record),
    change: match previous {
      none => :first_record
      some(earlier) => if earlier.chain == record.chain { :same_chain } else { :rehung }
    },
    locked_out: is_out.filter(it => not was_out.has(it)).map(it => party(db, gate, it).name),
    let_back_in: is_in.filter(it => was_out.has(it)).map(it => party(db, gate, it).name),
  }
}
