// The list of gates, with what's wrong at each.
import server/backend { Now, User }
import ../share/parties
import ../share/reasons
import ../share/reasons { Facts, Reason, Sighting }
import ./access
import ./access { VisibleGate }
import ./account
import ./gate_file { party }
import ./rows { Milepost }
import ./state { State }

pub data ListedGate {
  key id: Text,
  name: Text,
  milepost: Milepost,
  landowner: Text,
  reasons: List<Reason>,
  locked_out: List<Text>,  // their names
  recorded_at: Moment?,
  is_retired: Bool,
}

export query list(user: User, db: State, now: Now) -> List<ListedGate> {
  access.gates(db, user).map(gate => listed(db, gate, now))
}

pub fn listed(db: State, gate: VisibleGate, now: Moment) -> ListedGate {
  latest = gate.latest_record(db)
  locked_out = latest.map(record => parties.locked_out(gate.saved.companies, record.chain)) else []
  ListedGate {
    id: gate.id,
    name: gate.saved.name,
    milepost: gate.saved.milepost,
    landowner: account.name_of(db, gate.landowner_id),
    reasons: reasons_to_visit(db, gate, now),
    locked_out: locked_out.map(owner => party(db, gate, owner).name),
    recorded_at: latest?.at,
    is_retired: gate.saved.is_retired,
  }
}

pub fn reasons_to_visit(db: State, gate: VisibleGate, now: Moment) -> List<Reason> {
  if gate.saved.is_retired { return [] }
  reasons.to_visit(Facts {
    companies: gate.saved.companies,
    latest: gate.latest_record(db)
      .map(record => Sighting { padlocks: record.chain, age: now - record.at }),
    has_open_report: not gate.open_reports(db).is_empty(),
  })
}
