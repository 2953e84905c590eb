// All that's shown about one gate.
import server/backend { Now, User }
import ../share/reasons { Reason }
import ./access
import ./account
import ./arrangements { Arrangement, current_arrangement, is_latest_at }
import ./bookings { Booking, booking_at, is_booking_at }
import ./deferrals { ShownDeferral, deferral_at, is_deferral_at }
import ./faults { reasons_to_visit }
import ./on_file
import ./rows { Milepost }
import ./state { State }

pub data GateFile {
  key id: Text,
  name: Text,
  milepost: Milepost,
  directions: Text,
  landowner: Text,  // This is "" if they have no account.
  companies: List<Text>,
  latest: Arrangement?,
  reasons: List<Reason>,
  booking: Booking?,
  put_off: ShownDeferral?,
  is_retired: Bool,
}

export query show(user: User, db: State, now: Now, id: Text) -> GateFile {
  claim succeeds == on_file.may_see(db, user, id)
  claim if succeeds {
    on_file.gate(db, id) is some(saved)
      and (result.id, result.name, result.milepost) == (id, saved.name, saved.milepost)
      and (result.directions, result.is_retired) == (saved.directions, saved.is_retired)
      and (every it: Text { result.companies.has(it) == on_file.is_listed(db, id, it) })
      and on_file.landowner_name(db, id) == result.landowner
      and is_booking_at(db, id, result.booking)
      and is_deferral_at(db, id, now, result.put_off)
      and is_latest_at(db, id, result.latest)
      and every reason: Reason {
        result.reasons.has(reason) == on_file.needs_visit_for(db, id, now, reason)
      }
  }

  gate = access.gate(db, user, id)
  GateFile {
    id,
    name: gate.saved.name,
    milepost: gate.saved.milepost,
    directions: gate.saved.directions,
    landowner: account.name_of(db, gate.landowner_id),
    companies: gate.companies(db),
    latest: current_arrangement(db, gate),
    reasons: reasons_to_visit(db, gate, now),
    booking: booking_at(db, id),
    put_off: deferral_at(db, gate, now),
    is_retired: gate.saved.is_retired,
  }
}
