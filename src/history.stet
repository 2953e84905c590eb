// A gate's records, newest first, with whom each one locked out or let back in.
import server/backend { User }
import ../share/chain
import ../share/parties
import ./access
import ./access { VisibleGate }
import ./arrangements { Arrangement, arrangement }
import ./on_file
import ./state { State }

pub type Change = first_record | same_chain | rehung

// The two lists have the names of the parties who fare differently than in the record before.
pub data Entry {
  arrangement: Arrangement,
  change: Change,
  locked_out: List<Text>,
  let_back_in: List<Text>,
}

// `older` is what to pass as `newest` for the next page, if there is one.
pub data History { gate_name: Text, entries: List<Entry> = [], older: Int? }

const page_size = 10

export query page(user: User, db: State, id: Text, newest: Int?) -> History {
  claim succeeds == on_file.may_see(db, user, id)
  claim if succeeds { on_file.gate(db, id)?.name == result.gate_name }
  claim if succeeds {
    every it in result.entries { it.is_from(db, id) }
  }

  claim if succeeds {
    every it in result.entries { it.change == change_made_by(db, id, it.arrangement.number) }
  }

  gate = access.gate(db, user, id)
  count = gate.record_count(db)
  last = (newest else count).clamp(0, count)
  skipped = max(0, last - page_size)
  History {
    gate_name: gate.saved.name,
    entries: List.filled_by(last - skipped, i => last - i).map(number => entry(db, gate, number)),
    older: if skipped > 0 { skipped } else { none },
  }
}

// Whether this shows the gate's record of that number, with the parties that it had then, and its
// badges name none but those.
spec fn Entry.is_from(self, db: State, gate_id: Str) -> Bool {
  on_file.record(db, gate_id, @arrangement.number) is some(record)
    and @arrangement.shows(db, gate_id, record)
    and (every name in @locked_out {
      any it in @arrangement.parties { it.name == name }
    })
    and every name in @let_back_in {
      any it in @arrangement.parties { it.name == name }
    }
}

spec fn change_made_by(db: State, gate_id: Str, number: Int) -> Change? {
  record = try on_file.record(db, gate_id, number)
  earlier = on_file.record(db, gate_id, number - 1) else return :first_record
  if chain.hang_alike(earlier.chain, record.chain) { :same_chain } else { :rehung }
}

fn entry(db: State, gate: VisibleGate, number: Int) -> Entry {
  claim if gate.is_as_saved(db) { result.is_from(db, gate.id) }
  claim result.change == change_made_by(db, gate.id, result.arrangement.number)

  record = gate.record(db, number) else panic("records are numbered without gaps")
  previous = gate.record(db, number - 1)
  is_out = parties.locked_out(record.companies, record.chain)
  was_out = previous.map(it => parties.locked_out(it.companies, it.chain)) else []

  // A company that has left the gate is no longer locked out, but it hasn't been let in either. So
  // this only looks at the record's own parties.
  shown = arrangement(db, gate, number, record)
  affected = shown.parties.filter(it => is_out.has(it.owner) != was_out.has(it.owner))
  Entry {
    arrangement: shown,
    change: match previous {
      none => :first_record
      some(earlier) => if chain.is_unchanged(earlier.chain, record.chain) {
        :same_chain
      } else {
        :rehung
      }
    },
    locked_out: affected.filter(it => is_out.has(it.owner)).map(it => it.name),
    let_back_in: affected.filter(it => was_out.has(it.owner)).map(it => it.name),
  }
}
