// What the saved rows say, put plainly for the claims in other files. None of this is ever built or
// run, and it shares no code with the queries that it's compared with.
import server/backend { User }
import server/private_rows
import ./rows { Gate, Record, Report }
import ./state { State }

pub spec fn gate(db: State, id: Str) -> Gate? {
  row = try db.gates.row(id)
  row.read(private_rows.read_as(row.owner))
}

// Staff may see every gate, and a landowner their own and no others.
pub spec fn may_see(db: State, user: User, gate_id: Str) -> Bool {
  db.gates.row(gate_id) is some(row) and (user.role >= 1 or row.owner == user.id)
}

pub spec fn is_in_use(db: State, id: Str) -> Bool { gate(db, id)?.is_retired == false }

pub spec fn record(db: State, gate_id: Str, number: Int) -> Record? {
  row = try db.records.row((gate_id, number))
  row.read(private_rows.read_as(gate_id))
}

pub spec fn record_count(db: State, gate_id: Str) -> Int { db.records.count_in(:under(gate_id)) }

pub spec fn latest_record(db: State, gate_id: Str) -> Record? {
  count = record_count(db, gate_id)
  if count <= Int.max_value() { record(db, gate_id, count) } else { none }
}

pub spec fn report(db: State, gate_id: Str, number: Int) -> Report? {
  row = try db.reports.row((gate_id, number))
  row.read(private_rows.read_as(gate_id))
}

// A gate that has ever been recorded isn't shown as "Never recorded", and no record is newer than
// the one that's called its latest.
pub proof fn the_latest_record_is_the_last(db: State, gate_id: Text, number: Int) {
  require db.is_valid() and db.records.row((gate_id, number)) is not none
  claim latest_record(db, gate_id) is not none and number <= record_count(db, gate_id)
}
