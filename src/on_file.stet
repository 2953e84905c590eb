// What the saved rows say, put plainly for the claims in other files. None of this is ever built or
// run, and it shares no code with the queries that it's compared with.
import server/backend { User }
import server/private_rows
import ../share/chain { Owner }
import ../share/parties
import ../share/passage
import ../share/reasons { Reason }
import ./rows { Gate, Record, Report }
import ./state { State }

pub spec fn gate(db: State, id: Str) -> Gate? {
  row = try db.gates.row(id)
  row.read(private_rows.read_as(row.owner))
}

// Staff may see every gate, and a landowner their own and no others.
pub spec fn may_see(db: State, user: User, gate_id: Str) -> Bool {
  db.gates.row(gate_id) is some(row) and (user.role >= 1 or row.owner == user.id)
}

// A supervisor answers for every gate, and an agent for those that are booked for them.
pub spec fn is_on_round(db: State, user: User, gate_id: Str) -> Bool {
  may_see(db, user, gate_id) and (user.role >= 5 or db.visits.row(gate_id)?.agent_id == user.id)
}

pub spec fn is_in_use(db: State, id: Str) -> Bool { gate(db, id)?.is_retired == false }

pub spec fn record(db: State, gate_id: Str, number: Int) -> Record? {
  row = try db.records.row((gate_id, number))
  row.read(private_rows.read_as(gate_id))
}

pub spec fn record_count(db: State, gate_id: Str) -> Int { db.records.count_in(:under(gate_id)) }

pub spec fn latest_record(db: State, gate_id: Str) -> Record? {
  count = record_count(db, gate_id)  // A proof's numbers have no limit, and a key's do.
  if count <= Int.max_value() { record(db, gate_id, count) } else { none }
}

pub spec fn report(db: State, gate_id: Str, number: Int) -> Report? {
  row = try db.reports.row((gate_id, number))
  row.read(private_rows.read_as(gate_id))
}

// A gate that has ever been recorded isn't shown as "Never recorded", and no record is newer than
// the one that's called its latest.
pub proof fn the_latest_record_is_the_last(db: State, gate_id: Text, number: Int) {
  require db.is_valid() and db.records.row((gate_id, number)) is not none
  claim latest_record(db, gate_id) is not none and number <= record_count(db, gate_id)
}

// ## Which companies a gate has

pub spec fn has_padlock(db: State, gate_id: Str, company: Text) -> Bool {
  latest_record(db, gate_id) is some(latest)
    and any padlock in latest.chain { padlock.owner == :company(company) }
}

pub spec fn is_listed(db: State, gate_id: Str, company: Text) -> Bool {
  gate(db, gate_id)?.companies.has(company) == true or has_padlock(db, gate_id, company)
}

pub spec fn may_take_off(db: State, user: User, gate_id: Str, company: Text) -> Bool {
  latest_record(db, gate_id) is none or (user.role >= 5 and not has_padlock(db, gate_id, company))
}

// ## What's wrong at a gate

// This goes by the gate's latest chain and the companies that are listed for it now, and not by
// those that were listed when the chain was recorded.
pub spec fn is_locked_out(db: State, gate_id: Str, owner: Owner) -> Bool {
  (some(saved), some(latest)) = (gate(db, gate_id), latest_record(db, gate_id)) else return false
  parties.is_party(saved.companies, latest.chain, owner)
    and passage.is_connected(latest.chain, some(owner))
}

pub spec fn stands_open(db: State, gate_id: Str) -> Bool {
  latest_record(db, gate_id) is some(latest) and not passage.is_connected(latest.chain, none)
}

pub spec fn needs_visit_for(db: State, gate_id: Str, now: Moment, reason: Reason) -> Bool {
  latest = latest_record(db, gate_id)
  is_in_use(db, gate_id) and match reason {
    :locked_out => any owner: Owner { is_locked_out(db, gate_id, owner) }
    :standing_open => stands_open(db, gate_id)
    :reported => has_open_report(db, gate_id)
    :unknown_padlock => latest is some(seen)
      and any padlock in seen.chain { padlock.owner is :unknown }
    :never_recorded => latest is none
    :overdue => latest is some(seen) and now - seen.at >= 8760h
  }
}

pub spec fn is_report_open(db: State, gate_id: Str, number: Int) -> Bool {
  report(db, gate_id, number) is some(found) and found.answer is none
}

pub spec fn has_open_report(db: State, gate_id: Str) -> Bool {
  any number: Int { is_report_open(db, gate_id, number) }
}

// ## Which gates are on the list of visits

pub spec fn needs_visit(db: State, gate_id: Str, now: Moment) -> Bool {
  any reason: Reason { needs_visit_for(db, gate_id, now, reason) }
}

pub spec fn is_put_off(db: State, gate_id: Str, now: Moment) -> Bool {
  db.deferrals.row(gate_id) is some(deferral)
    and now < deferral.until.start_of_day()
    and not needs_visit_for(db, gate_id, now, :locked_out)
}

pub spec fn is_on_list(db: State, gate_id: Str, now: Moment) -> Bool {
  needs_visit(db, gate_id, now) and not is_put_off(db, gate_id, now)
}

// ## When a gate stops being put off

// Whether a change added a report at the gate, or left it open when it hadn't been.
spec fn has_new_trouble(before: State, after: State, gate_id: Str) -> Bool {
  after.reports.count_in(:under(gate_id)) > before.reports.count_in(:under(gate_id))
    or (stands_open(after, gate_id) and not stands_open(before, gate_id))
}

// Whether a change left the gate put off as it was, unless it then needed no visit, locked a party
// out or had new trouble. Those leave nothing that could resume.
pub spec fn is_deferral_settled(before: State, after: State, gate_id: Str, now: Moment) -> Bool {
  has_ended = not needs_visit(after, gate_id, now)
    or needs_visit_for(after, gate_id, now, :locked_out)
    or has_new_trouble(before, after, gate_id)
  after.deferrals.row(gate_id) == if has_ended { none } else { before.deferrals.row(gate_id) }
}

// ## What people are called

pub spec fn person_name(db: State, person_id: Str) -> Text { db.names.row(person_id) else "" }

pub spec fn landowner_name(db: State, gate_id: Str) -> Text? {
  person_name(db, (try db.gates.row(gate_id)).owner)
}

pub spec fn party_name(db: State, gate_id: Str, owner: Owner) -> Text? {
  match owner {
    :company(company) => db.companies.row(company)?.name
    :landowner =>
      landowner_name(db, gate_id).map(name => if name == "" { "Landowner" } else { name })
    :unknown => none
  }
}

// What a record's party is called. A landowner isn't named in one that was saved under another.
pub spec fn party_name_in(db: State, gate_id: Str, record: Record, owner: Owner) -> Text? {
  was_anothers = record.landowner_id != "" and db.gates.row(gate_id)?.owner != record.landowner_id
  if owner is :landowner and was_anothers {
    "Earlier landowner"
  } else {
    party_name(db, gate_id, owner)
  }
}
