// The gates that need a visit, and who has been booked to go.
import calls
import calls { Seen }
import time
import server/backend { Now, Staff, Tx, User }
import ./access
import ./account
import ./register { ListedGate, listed, reasons_to_visit }
import ./roles
import ./rows { Visit }
import ./state { State }

pub data Booking { agent_id: Text, agent: Text, due: time.Date }

pub data Stop { gate: ListedGate, directions: Text, reports: List<Text>, booking: Booking? }

pub fn booking_at(db: State, gate_id: Str) -> Booking? {
  Visit { agent_id, due } = try db.visits.get(gate_id)
  Booking { agent_id, agent: account.name_of(db, agent_id), due }
}

// The most urgent come first, and those that are as urgent are in order along the line.
export query list(staff: Staff, db: State, now: Now) -> List<Stop> {
  user = User.of_staff(staff)
  var stops = List<Stop>()
  for gate in access.gates(db, user) {
    if not access.is_on_their_round(db, user, gate.id) { continue }
    stops.push(Stop {
      gate: listed(db, gate, now),
      directions: gate.saved.directions,
      reports: gate.open_reports(db).map(report => report.message.text),
      booking: booking_at(db, gate.id),
    })
  }

  stops.retain(stop => not stop.gate.reasons.is_empty())
  stops.sorted_by(stop => Int(stop.gate.reasons[0]))
}

// `seen` is the booking that this replaces, so that one supervisor doesn't undo another's unawares.
export mutation book(
  staff: Staff,
  edit db: State,
  edit tx: Tx,
  id: Text,
  seen: Seen<Booking?>,
  agent_id: Text,
  due: time.Date,
) {
  access.require_supervisor(staff.role)
  gate = access.gate(db, User.of_staff(staff), id)
  if reasons_to_visit(db, gate, tx.now).is_empty() {
    fail calls.invalid("This gate no longer needs a visit.")
  }

  seen.check_unchanged(booking_at(db, id))
  if tx.members.get(agent_id) is not some(agent)
      or agent.disabled
      or not roles.is_staff(agent.role) {
    fail calls.invalid("Choose one of the land agents.", field: "agent_id")
  }

  // The server doesn't know the supervisor's time zone, so a day counts until it has ended in all.
  if due < time.date(tx.now - 12h) {
    fail calls.invalid("That day has already passed.", field: "due")
  }

  db.visits.put(id, Visit { agent_id, due })
}

export mutation cancel(staff: Staff, edit db: State, id: Text, seen: Seen<Booking?>) {
  claim if succeeds { roles.is_supervisor(staff.role) }

  access.require_supervisor(staff.role)
  seen.check_unchanged(booking_at(db, id))
  db.visits.remove(id)
}

// Call this after any change that may put a gate right. A booking that was left behind would come
// back with the gate's next fault.
pub fn end_if_done(edit db: State, staff: Staff, id: Str, now: Moment) {
  gate = access.gate(db, User.of_staff(staff), id)
  if reasons_to_visit(db, gate, now).is_empty() { db.visits.remove(id) }
}

// For someone who is no longer an agent. Their gates stay on the list, for someone else.
pub fn cancel_all_for(edit db: State, agent_id: Str) {
  for id in db.visits.all().keys() {
    if db.visits.get(id)?.agent_id == agent_id { db.visits.remove(id) }
  }
}
