// All that's shown about one gate.
import server/backend { Now, User }
import ../share/chain { Chain, Owner }
import ../share/parties
import ../share/parties { Party }
import ../share/reasons { Reason }
import ./access
import ./access { VisibleGate }
import ./account
import ./register { reasons_to_visit }
import ./rows { Milepost, Record }
import ./state { State }
import ./visits { Booking, booking_at }

// A record of the chain, with the parties that it has to let through.
pub data Arrangement {
  key number: Int,
  chain: Chain,
  parties: List<Party>,
  note: Text,
  author: Text,
  at: Moment,
}

pub data GateFile {
  key id: Text,
  name: Text,
  milepost: Milepost,
  directions: Text,
  landowner: Text,  // This is "" if they have no account.
  companies: List<Text>,
  latest: Arrangement?,
  reasons: List<Reason>,
  booking: Booking?,
  is_retired: Bool,
}

export query show(user: User, db: State, now: Now, id: Text) -> GateFile {
  gate = access.gate(db, user, id)
  GateFile {
    id,
    name: gate.saved.name,
    milepost: gate.saved.milepost,
    directions: gate.saved.directions,
    landowner: account.name_of(db, gate.landowner_id),
    companies: gate.saved.companies,
    latest: current_arrangement(db, gate),
    reasons: reasons_to_visit(db, gate, now),
    booking: booking_at(db, id),
    is_retired: gate.saved.is_retired,
  }
}

// The chain that hangs there now has to serve the companies that are listed now.
fn current_arrangement(db: State, gate: VisibleGate) -> Arrangement? {
  record = try gate.latest_record(db)
  arrangement(db, gate, gate.record_count(db), Record { ..record, companies: gate.saved.companies })
}

pub fn arrangement(db: State, gate: VisibleGate, number: Int, record: Record) -> Arrangement {
  Arrangement {
    number,
    chain: record.chain,
    parties: parties.at_gate(record.companies, record.chain).map(it => party(db, gate, it)),
    note: record.note,
    author: account.name_of(db, record.author_id),
    at: record.at,
  }
}

pub fn party(db: State, gate: VisibleGate, owner: Owner) -> Party {
  :company(id) = owner else return parties.landowner(account.name_of(db, gate.landowner_id))

  company = db.companies.get(id) else panic("a company is never deleted")
  Party { owner, name: company.name, paint: company.paint }
}
