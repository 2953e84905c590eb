// A gate's records as the page shows them, with each party under its name.
import ../share/chain { Chain, Owner }
import ../share/parties
import ../share/parties { Party }
import ./access { VisibleGate }
import ./account
import ./on_file
import ./rows { Record }
import ./state { State }

// A record of the chain, with the parties that it has to let through.
pub data Arrangement {
  key number: Int,
  chain: Chain,
  parties: List<Party>,
  note: Text,
  author: Text,
  at: Moment,
}

// Whether this is the gate's latest record, with the parties that the gate has now.
pub spec fn is_latest_at(db: State, id: Str, shown: Arrangement?) -> Bool {
  record = on_file.latest_record(db, id) else return shown is none
  (some(latest), some(saved)) = (shown, on_file.gate(db, id)) else return false
  latest.number == on_file.record_count(db, id)
    and db.gates.row(id)?.owner is some(landowner_id)
    and latest.shows(db, id, Record { ..record, companies: saved.companies, landowner_id })
}

// Whether this has what the record says, and each of its parties under their own name.
pub spec fn Arrangement.shows(self, db: State, gate_id: Str, record: Record) -> Bool {
  (@chain, @note, @at) == (record.chain, record.note, record.at)
    and @author == on_file.person_name(db, record.author_id)
    and (every it in @parties {
      on_file.party_name_in(db, gate_id, record, it.owner) == it.name
    })
    and every owner: Owner {
      parties.is_party(record.companies, record.chain, owner)
        == any it in @parties { it.owner == owner }
    }
}

// The chain that hangs there now has to serve the present landowner, and the companies that are
// listed now.
pub fn current_arrangement(db: State, gate: VisibleGate) -> Arrangement? {
  claim if gate.is_as_saved(db) { is_latest_at(db, gate.id, result) }

  record = try gate.latest_record(db)
  as_now = Record { ..record, companies: gate.saved.companies, landowner_id: gate.landowner_id }
  arrangement(db, gate, gate.record_count(db), as_now)
}

pub fn arrangement(db: State, gate: VisibleGate, number: Int, record: Record) -> Arrangement {
  claim result.number == number
  claim if gate.is_as_saved(db) { result.shows(db, gate.id, record) }

  Arrangement {
    number,
    chain: record.chain,
    parties: parties.at_gate(record.companies, record.chain)
      .map(it => party_in(db, gate, record, it)),
    note: record.note,
    author: account.name_of(db, record.author_id),
    at: record.at,
  }
}

// The party as it was when `record` was saved.
fn party_in(db: State, gate: VisibleGate, record: Record, owner: Owner) -> Party {
  claim if owner is not :unknown and gate.is_as_saved(db) {
    result.owner == owner and on_file.party_name_in(db, gate.id, record, owner) == result.name
  }

  has_changed_hands =
    not record.landowner_id.is_empty() and record.landowner_id != gate.landowner_id
  if owner is :landowner and has_changed_hands { return parties.earlier_landowner() }
  party(db, gate, owner)
}

pub fn party(db: State, gate: VisibleGate, owner: Owner) -> Party {
  claim if owner is not :unknown and gate.is_as_saved(db) {
    result.owner == owner and on_file.party_name(db, gate.id, owner) == result.name
  }

  :company(id) = owner else return parties.landowner(account.name_of(db, gate.landowner_id))

  company = db.companies.get(id) else panic("a company is never deleted")
  Party { owner, name: company.name, paint: company.paint }
}
