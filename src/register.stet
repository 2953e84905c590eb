// The list of gates, with what's wrong at each.
import server/backend { Now, User }
import ../share/chain { Owner }
import ../share/parties
import ../share/reasons { Reason }
import ./access
import ./access { VisibleGate }
import ./account
import ./arrangements { party }
import ./deferrals
import ./faults { reasons_to_visit }
import ./on_file
import ./rows { Milepost }
import ./state { State }

pub data ListedGate {
  key id: Text,
  name: Text,
  milepost: Milepost,
  landowner: Text,
  reasons: List<Reason>,
  locked_out: List<Text>,  // their names
  recorded_at: Moment?,
  is_retired: Bool,
  is_put_off: Bool,
}

// Its reasons are just those that apply, with the most urgent first.
pub spec fn ListedGate.has_true_reasons(self, db: State, now: Moment) -> Bool {
  (every reason: Reason {
    @reasons.has(reason) == on_file.needs_visit_for(db, @id, now, reason)
  }) and every i in 1..@reasons.size { Int(@reasons[i - 1]) < Int(@reasons[i]) }
}

// It names everyone who is locked out, and nobody else.
pub spec fn ListedGate.has_true_names(self, db: State) -> Bool {
  @landowner == on_file.landowner_name(db, @id) and every name: Text {
    @locked_out.has(name) == any owner: Owner {
      on_file.is_locked_out(db, @id, owner) and on_file.party_name(db, @id, owner) == name
    }
  }
}

pub spec fn ListedGate.is_true(self, db: State, now: Moment) -> Bool {
  on_file.gate(db, @id) is some(saved)
    and (@name, @milepost, @is_retired) == (saved.name, saved.milepost, saved.is_retired)
    and @recorded_at == on_file.latest_record(db, @id)?.at
    and @is_put_off == on_file.is_put_off(db, @id, now)
    and @has_true_reasons(db, now)
    and @has_true_names(db)
}

export query list(user: User, db: State, now: Now) -> List<ListedGate> {
  // It has all the gates that the caller may see, and no others.
  claim succeeds and every id: Text {
    on_file.may_see(db, user, id) == any gate in result { gate.id == id }
  }

  claim succeeds and every gate in result { gate.is_true(db, now) }

  access.gates(db, user).map(gate => listed(db, gate, now))
}

pub fn listed(db: State, gate: VisibleGate, now: Moment) -> ListedGate {
  claim result.id == gate.id
  claim if gate.is_as_saved(db) { result.is_true(db, now) }

  latest = gate.latest_record(db)
  locked_out = latest.map(record => parties.locked_out(gate.saved.companies, record.chain)) else []
  ListedGate {
    id: gate.id,
    name: gate.saved.name,
    milepost: gate.saved.milepost,
    landowner: account.name_of(db, gate.landowner_id),
    reasons: reasons_to_visit(db, gate, now),
    locked_out: locked_out.map(owner => party(db, gate, owner).name),
    recorded_at: latest?.at,
    is_retired: gate.saved.is_retired,
    is_put_off: deferrals.is_put_off(db, gate, now),
  }
}
