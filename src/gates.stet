// Registering a gate, and changing what's known about it.
import calls
import calls { Edit }
import server/backend { Now, Staff, Tx, User }
import server/private_rows { Private }
import ./access
import ./access { VisibleGate }
import ./arrangements { party }
import ./bookings
import ./deferrals
import ./on_file
import ./roles
import ./rows { Gate, Milepost, Name, Note }
import ./state { State }

// `companies` has the ids of those that need to get through.
pub data Details {
  name: Name,
  milepost: Milepost,
  landowner_id: Text?,
  companies: List<Text> = [],
  directions: Note = "",
}

// The gate goes to the landowner who was chosen, with the companies that were listed.
spec fn Details.are_saved_at(self, db: State, id: Str) -> Bool {
  db.gates.row(id)?.owner == (@landowner_id else "")
    and on_file.gate(db, id)?.companies == @companies
}

fn details_of(db: State, gate: VisibleGate) -> Details {
  Gate { name, milepost, directions, .. } = gate.saved
  landowner_id = if gate.landowner_id.is_empty() { none } else { some(gate.landowner_id) }
  Details { name, milepost, landowner_id, companies: gate.companies(db), directions }
}

export query details(staff: Staff, db: State, id: Text) -> Details {
  details_of(db, access.gate(db, User.of_staff(staff), id))
}

// A listed company that the caller can't take off.
pub data FixedCompany { id: Text, reason: Text }

export query fixed_companies(staff: Staff, db: State, id: Text) -> List<FixedCompany> {
  user = User.of_staff(staff)
  gate = access.gate(db, user, id)
  gate.companies(db).filter_map(company => {
    FixedCompany { id: company, reason: (try access.hold_on(db, user, gate, company)).reason }
  })
}

export mutation add(_: Staff, edit db: State, edit tx: Tx, details: Details) -> Text {
  claim if succeeds { details.are_saved_at(db, result) }

  id = tx.new_id()
  if db.gates.has(id) { panic("a new id isn't in use") }
  save(edit db, id, details, false)
  id
}

export mutation update(
  staff: Staff,
  edit db: State,
  now: Now,
  id: Text,
  change: Edit<Details>,
) -> Details {
  claim if succeeds {
    result.are_saved_at(db, id)
      and on_file.gate(db, id)?.is_retired == on_file.gate(old db, id)?.is_retired
      and db.gates.differs_only_at(old db.gates, id)
  }

  // The gate's list is then just what was sent, so it's refused if it lacks a company with a
  // padlock.
  claim if succeeds {
    every it: Text { on_file.is_listed(db, id, it) == result.companies.has(it) }
  }

  // It still has each company that the caller may not take off.
  claim if succeeds {
    every it: Text {
      if on_file.is_listed(old db, id, it)
          and not on_file.may_take_off(old db, User.of_staff(staff), id, it) {
        result.companies.has(it)
      }
    }
  }

  claim if succeeds { on_file.is_deferral_settled(old db, db, id, now) }

  user = User.of_staff(staff)
  gate = access.gate(db, user, id)
  saved = details_of(db, gate)
  changed = change.over(saved)
  for company in saved.companies {
    if changed.companies.has(company) { continue }
    hold = access.hold_on(db, user, gate, company) else continue
    name = party(db, gate, :company(company)).name
    fail calls.invalid("{name} has to stay listed. {hold.reason}")
  }

  save(edit db, id, changed, gate.saved.is_retired)
  bookings.end_if_done(edit db, user, id, now)
  deferrals.settle(edit db, user, id, :nothing, now)
  changed
}

// For a gate that has been taken out, or was registered by mistake.
export mutation set_retired(staff: Staff, edit db: State, now: Now, id: Text, is_retired: Bool) {
  // A supervisor is refused just when this would retire a gate that has an open report.
  claim succeeds
    == (roles.is_supervisor(staff.role)
      and on_file.gate(old db, id) is not none
      and not (is_retired
        and on_file.is_in_use(old db, id)
        and on_file.has_open_report(old db, id)))

  // The gate doesn't change hands, and nothing else about it changes either.
  claim if succeeds {
    db.gates.row(id)?.owner == old db.gates.row(id)?.owner
      and on_file.gate(db, id) == on_file.gate(old db, id).map(it => Gate { ..it, is_retired })
  }

  claim if succeeds { on_file.is_deferral_settled(old db, db, id, now) }

  access.require_supervisor(staff.role)
  user = User.of_staff(staff)
  gate = access.gate(db, user, id)
  if is_retired and not gate.saved.is_retired and not gate.open_reports(db).is_empty() {
    fail calls.invalid("Answer this gate's open reports before you retire it.")
  }

  db.gates.put(id, Private(gate.landowner_id, Gate { ..gate.saved, is_retired }))
  bookings.end_if_done(edit db, user, id, now)
  deferrals.settle(edit db, user, id, :nothing, now)
}

fn save(edit db: State, id: Str, details: Details, is_retired: Bool) {
  claim if succeeds {
    details.are_saved_at(db, id)
      and on_file.gate(db, id)?.is_retired == is_retired
      and db.gates.differs_only_at(old db.gates, id)
  }

  Details { name, milepost, landowner_id, companies, directions } = details
  if landowner_id is some(member_id) and not db.names.has(member_id) {
    fail calls.invalid("That landowner no longer has an account.", field: "landowner_id")
  }

  if not companies.all(it => db.companies.has(it)) or Set.of(companies).size != companies.size {
    fail calls.invalid("Choose companies from the list, each once.")
  }

  gate = Gate { name, milepost, companies, directions, is_retired }
  db.gates.put(id, Private(landowner_id else "", gate))
}
