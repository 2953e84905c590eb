// A supervisor puts a gate off by giving it a deferral, which keeps it off the list of visits until
// a later day. Only this file adds a deferral or ends one.
import calls
import calls { Seen }
import time
import server/backend { Now, Staff, Tx, User }
import server/jobs
import server/saved_state
import ../share/passage
import ./access
import ./access { VisibleGate }
import ./bookings { Booking, booking_at, is_booking_at }
import ./faults { reasons_to_visit }
import ./on_file
import ./roles
import ./rows { Deferral, DeferralReason }
import ./state { State, database }

const max_days_ahead = 180

// No saved row can keep a gate off the list once its day has begun, or while it locks a party out.
pub fn is_put_off(db: State, gate: VisibleGate, now: Moment) -> Bool {
  claim if gate.is_as_saved(db) { result == on_file.is_put_off(db, gate.id, now) }

  db.deferrals.get(gate.id) is some(deferral)
    and now < deferral.until.start_of_day()
    and not reasons_to_visit(db, gate, now).has(:locked_out)
}

// What a gate's page is sent while it's put off.
pub data ShownDeferral { until: time.Date, reason: Text }

pub spec fn is_deferral_at(db: State, gate_id: Str, now: Moment, shown: ShownDeferral?) -> Bool {
  if not on_file.is_put_off(db, gate_id, now) { return shown is none }
  db.deferrals.row(gate_id) is some(Deferral { until, reason })
    and shown == ShownDeferral { until, reason }
}

pub fn deferral_at(db: State, gate: VisibleGate, now: Moment) -> ShownDeferral? {
  claim if gate.is_as_saved(db) { is_deferral_at(db, gate.id, now, result) }

  Deferral { until, reason } = try db.deferrals.get(gate.id)
  if is_put_off(db, gate, now) { ShownDeferral { until, reason } } else { none }
}

// ## Putting a gate off

// What a supervisor has been shown of a gate. The reports go by their numbers.
pub data KnownTrouble { reports: List<Int> = [], stands_open: Bool = false }

spec fn KnownTrouble.covers(self, db: State, gate_id: Str) -> Bool {
  (@stands_open or not on_file.stands_open(db, gate_id)) and every number: Int {
    @reports.has(number) or not on_file.is_report_open(db, gate_id, number)
  }
}

// `seen` is the booking that this cancels, so that one supervisor doesn't undo another's unawares.
export mutation put_off(
  staff: Staff,
  edit db: State,
  edit tx: Tx,
  id: Text,
  seen: Seen<Booking?>,
  known: KnownTrouble,
  until: time.Date,
  reason: DeferralReason,
) {
  // It never hides an open report, or that the gate isn't held shut, unless they were shown that.
  claim if succeeds { known.covers(db, id) }

  // A supervisor can put off just a gate on the list that locks nobody out, for 1 to 180 days.
  claim succeeds
    == (roles.is_supervisor(staff.role)
      and on_file.is_on_list(old db, id, tx.now)
      and not on_file.needs_visit_for(old db, id, tx.now, :locked_out)
      and is_booking_at(old db, id, seen.value)
      and known.covers(old db, id)
      and 1 <= until.day_number() - time.date(tx.now).day_number() <= 180)

  claim if succeeds {
    db.deferrals.row(id) == Deferral { until, reason } and db.visits.row(id) is none
  }

  // Nothing else changes, such as a record, a report, a party or another gate's booking.
  claim identical(db, State { ..old db, visits: db.visits, deferrals: db.deferrals })
  claim db.visits.differs_only_at(old db.visits, id)
    and db.deferrals.differs_only_at(old db.deferrals, id)

  access.require_supervisor(staff.role)
  gate = access.gate(db, User.of_staff(staff), id)
  reasons = reasons_to_visit(db, gate, tx.now)
  if reasons.is_empty() { fail calls.invalid("This gate no longer needs a visit.") }
  prove on_file.needs_visit_for(db, id, tx.now, reasons[0])
  if reasons.has(:locked_out) {
    fail calls.invalid("This gate locks someone out, so it has to stay on the list.")
  }

  if is_put_off(db, gate, tx.now) { fail calls.invalid("This gate has already been put off.") }

  seen.check_unchanged(booking_at(db, id))
  if (reasons.has(:standing_open) and not known.stands_open)
      or gate.open_reports(db).any(report => not known.reports.has(report.number)) {
    fail calls.invalid(
      "This gate has new trouble, so it wasn't put off. Press again to put it off anyway."
    ).with_code("new_trouble")
  }

  today = time.date(tx.now)
  if not 1 <= time.days_between(today, until) <= max_days_ahead {
    fail calls.invalid(
      "Choose a day 1 to {max_days_ahead} days from today, which is {today} in UTC.",
      field: "until",
    )
  }

  db.visits.remove(id)
  db.deferrals.put(id, Deferral { until, reason })
}

// ## When a gate stops being put off
// That's after a change at the gate, when a supervisor brings it back, or on its day.

// What a change has added at its gate.
pub type Added = record | report | nothing

// Call this after any change at a gate. A deferral that was left behind would resume with the
// gate's next fault.
pub fn settle(edit db: State, user: User, id: Str, added: Added, now: Moment) {
  // A change that adds something claims this itself, since only it has the state from before that.
  claim if succeeds and added is :nothing { on_file.is_deferral_settled(old db, db, id, now) }
  claim identical(db, State { ..old db, deferrals: db.deferrals })

  if db.deferrals.has(id) and is_overtaken(db, access.gate(db, user, id), added, now) {
    db.deferrals.remove(id)
  }
}

// Whether the gate no longer needs a visit, locks a party out, or has trouble that the supervisor
// who put it off can't have known of.
fn is_overtaken(db: State, gate: VisibleGate, added: Added, now: Moment) -> Bool {
  if added is :report { return true }
  reasons = reasons_to_visit(db, gate, now)
  reasons.is_empty()
    or reasons.has(:locked_out)
    or (added is :record and reasons.has(:standing_open) and not stood_open_before(db, gate))
}

// This goes by the record before the latest.
fn stood_open_before(db: State, gate: VisibleGate) -> Bool {
  gate.record(db, gate.record_count(db) - 1) is some(earlier)
    and not passage.holds_shut(earlier.chain)
}

export mutation bring_back(
  staff: Staff,
  edit db: State,
  now: Now,
  id: Text,
  seen: Seen<ShownDeferral?>,
) {
  claim if succeeds {
    roles.is_supervisor(staff.role) and db.deferrals.row(id) is none
  }

  access.require_supervisor(staff.role)
  gate = access.gate(db, User.of_staff(staff), id)
  seen.check_unchanged(deferral_at(db, gate, now))
  db.deferrals.remove(id)
}

// The queries go by the clock, and don't wait for this. But a screen that's open only asks them
// again after a change, and a row that was left behind would resume if the clock were set back.
pub fn end_each_on_its_day() {
  jobs.when_due(database, db => db.deferrals.times(it => it.ends), end_on_its_day)
}

fn end_on_its_day(edit db: State, edit tx: saved_state.Tx, id: Str) {
  deferral = db.deferrals.get(id) else panic("a row that's due is there")
  if tx.now >= deferral.until.start_of_day() { db.deferrals.remove(id) }
}
