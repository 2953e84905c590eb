// The gates that need a visit, and who has been booked to go.
import calls
import calls { Seen }
import time
import server/backend { Now, Staff, Tx, User }
import ../share/chain { Owner }
import ../share/reasons
import ../share/reasons { Reason }
import ../share/supplies
import ../share/supplies { Supplies }
import ./access
import ./access { OpenReport, VisibleGate, are_open_reports }
import ./arrangements { current_arrangement }
import ./bookings { Booking, booking_at, is_booking_at }
import ./deferrals
import ./faults { reasons_to_visit }
import ./on_file
import ./register { ListedGate, listed }
import ./roles
import ./rows { Visit }
import ./state { State }

pub data Stop {
  gate: ListedGate,
  landowner_id: Text,  // This is "" if they have no account.
  directions: Text,
  open_reports: List<OpenReport>,
  supplies: Supplies?,  // for its plan, if it has one
  booking: Booking?,
}

// The most urgent come first, and those that are as urgent are in order along the line.
export query list(staff: Staff, db: State, now: Now) -> List<Stop> {
  // A gate in use that locks a party out is always on a supervisor's list, marked as such.
  claim every id: Text {
    every owner: Owner {
      if roles.is_supervisor(staff.role)
          and on_file.is_in_use(db, id)
          and on_file.is_locked_out(db, id, owner) {
        succeeds
          and any stop in result { stop.gate.id == id and stop.gate.reasons.has(:locked_out) }
      }
    }
  }

  // Whatever has been put off, a gate that needs a visit is there from its day on.
  claim every id: Text {
    if roles.is_supervisor(staff.role)
        and on_file.needs_visit(db, id, now)
        and db.deferrals.row(id) is some(deferral)
        and now >= deferral.until.start_of_day() {
      succeeds and any stop in result { stop.gate.id == id }
    }
  }

  // It has every gate of their round that needs a visit and isn't put off, with just the reasons
  // that apply.
  claim succeeds and every id: Text {
    (any stop in result { stop.gate.id == id })
      == (on_file.is_on_round(db, User.of_staff(staff), id) and on_file.is_on_list(db, id, now))
  }

  claim succeeds and every stop in result { stop.gate.is_true(db, now) }
  claim succeeds and every stop in result { is_booking_at(db, stop.gate.id, stop.booking) }
  claim succeeds and every stop in result { are_open_reports(db, stop.gate.id, stop.open_reports) }
  claim succeeds and every i in 1..result.size { is_in_order(result[i - 1].gate, result[i].gate) }

  round = access.their_round(db, User.of_staff(staff))
  stops = round
    .map(gate => stop_at(db, gate, now))
    .filter(stop => not stop.gate.reasons.is_empty() and not stop.gate.is_put_off)

  // The filter drops no gate that belongs on the list, and keeps no other.
  prove every gate in round {
    every reason: Reason {
      if on_file.needs_visit_for(db, gate.id, now, reason)
          and not on_file.is_put_off(db, gate.id, now) {
        any stop in stops { stop.gate.id == gate.id and stop.gate.reasons.has(reason) }
      }
    }
  }

  prove every stop in stops {
    any gate in round { gate.id == stop.gate.id }
  }

  prove every stop in stops {
    on_file.needs_visit_for(db, stop.gate.id, now, stop.gate.reasons[0])
  }

  // Locking a party out is one of the reasons.
  prove every id: Text {
    every owner: Owner {
      if on_file.is_in_use(db, id) and on_file.is_locked_out(db, id, owner) {
        on_file.needs_visit_for(db, id, now, :locked_out)
      }
    }
  }

  stops.sorted_by(stop => (Int(stop.gate.reasons[0]), stop.gate.milepost))
}

spec fn is_in_order(earlier: ListedGate, later: ListedGate) -> Bool {
  (some(first), some(second)) = (earlier.reasons.first(), later.reasons.first()) else return false
  Int(first) < Int(second) or (first == second and earlier.milepost <= later.milepost)
}

fn stop_at(db: State, gate: VisibleGate, now: Moment) -> Stop {
  claim result.gate.id == gate.id
  claim if gate.is_as_saved(db) { result.gate.is_true(db, now) }
  claim is_booking_at(db, gate.id, result.booking)
  claim are_open_reports(db, gate.id, result.open_reports)
  claim if gate.is_as_saved(db) and not result.gate.reasons.is_empty() {
    on_file.needs_visit_for(db, gate.id, now, result.gate.reasons[0])
  }

  listing = listed(db, gate, now)
  Stop {
    gate: listing,
    landowner_id: gate.landowner_id,
    directions: gate.saved.directions,
    open_reports: gate.open_reports(db),
    supplies: if reasons.call_for_repair(listing.reasons) { supplies_at(db, gate) } else { none },
    booking: booking_at(db, gate.id),
  }
}

fn supplies_at(db: State, gate: VisibleGate) -> Supplies? {
  latest = try current_arrangement(db, gate)
  supplies.for_chain(latest.chain, latest.parties)
}

// `seen` is the booking that this replaces, so that one supervisor doesn't undo another's unawares.
export mutation book(
  staff: Staff,
  edit db: State,
  edit tx: Tx,
  id: Text,
  seen: Seen<Booking?>,
  agent_id: Text,
  due: time.Date,
) {
  claim if succeeds { on_file.is_on_list(old db, id, tx.now) }

  access.require_supervisor(staff.role)
  gate = access.gate(db, User.of_staff(staff), id)
  if reasons_to_visit(db, gate, tx.now).is_empty() {
    fail calls.invalid("This gate no longer needs a visit.")
  }

  if deferrals.is_put_off(db, gate, tx.now) {
    fail calls.invalid("This gate has been put off, so bring it back first.")
  }

  seen.check_unchanged(booking_at(db, id))
  if tx.members.get(agent_id) is not some(agent)
      or agent.disabled
      or not roles.is_staff(agent.role) {
    fail calls.invalid("Choose one of the land agents.", field: "agent_id")
  }

  // The server doesn't know the supervisor's time zone, so a day counts until it has ended in all.
  if due < time.date(tx.now - 12h) {
    fail calls.invalid("That day has already passed.", field: "due")
  }

  db.visits.put(id, Visit { agent_id, due })
}

export mutation cancel(staff: Staff, edit db: State, id: Text, seen: Seen<Booking?>) {
  claim if succeeds { roles.is_supervisor(staff.role) }

  access.require_supervisor(staff.role)
  seen.check_unchanged(booking_at(db, id))
  db.visits.remove(id)
}
