// Who has been booked to visit a gate, and what ends that without anyone canceling it.
import time
import server/backend { User }
import ./access
import ./account
import ./faults { reasons_to_visit }
import ./on_file
import ./rows { Visit }
import ./state { State }

pub data Booking { agent_id: Text, agent: Text, due: time.Date }

pub spec fn is_booking_at(db: State, gate_id: Str, shown: Booking?) -> Bool {
  Visit { agent_id, due } = db.visits.row(gate_id) else return shown is none
  shown == Booking { agent_id, agent: on_file.person_name(db, agent_id), due }
}

pub fn booking_at(db: State, gate_id: Str) -> Booking? {
  claim is_booking_at(db, gate_id, result)

  Visit { agent_id, due } = try db.visits.get(gate_id)
  Booking { agent_id, agent: account.name_of(db, agent_id), due }
}

// Call this after any change that may put a gate right. A booking that was left behind would come
// back with the gate's next fault.
pub fn end_if_done(edit db: State, user: User, id: Str, now: Moment) {
  claim identical(db, State { ..old db, visits: db.visits })

  if db.visits.has(id) and reasons_to_visit(db, access.gate(db, user, id), now).is_empty() {
    db.visits.remove(id)
  }
}

// For someone who is no longer an agent. Their gates stay on the list, for someone else.
pub fn cancel_all_for(edit db: State, agent_id: Str) {
  for id in db.visits.all().keys() {
    if db.visits.get(id)?.agent_id == agent_id { db.visits.remove(id) }
  }
}
