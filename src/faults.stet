// What's wrong at a saved gate.
import ../share/chain { Owner }
import ../share/reasons
import ../share/reasons { Facts, Reason, Sighting }
import ./access { VisibleGate }
import ./on_file
import ./state { State }

pub fn reasons_to_visit(db: State, gate: VisibleGate, now: Moment) -> List<Reason> {
  claim if gate.is_as_saved(db) {
    every reason: Reason {
      result.has(reason) == on_file.needs_visit_for(db, gate.id, now, reason)
    }
  }

  claim every i in 1..result.size { Int(result[i - 1]) < Int(result[i]) }

  if gate.saved.is_retired { return [] }
  found = reasons.to_visit(Facts {
    companies: gate.saved.companies,
    latest: gate.latest_record(db)
      .map(record => Sighting { padlocks: record.chain, age: now - record.at }),
    has_open_report: not gate.open_reports(db).is_empty(),
  })

  prove if gate.is_as_saved(db) {
    found.has(:locked_out) == any owner: Owner { on_file.is_locked_out(db, gate.id, owner) }
  }

  found
}
