// Who may see and do what. Queries and mutations get their rows from here, and don't test the user
// themselves.
import calls
import server/backend { User }
import server/private_rows
import server/private_rows { Reader }
import ../share/parties
import ./on_file
import ./roles
import ./rows { Gate, Record, Report }
import ./state { State }

// A gate that the caller may see, with the right to read the rows that belong to it. Only
// `find_gate` makes one.
pub check VisibleGate {
  pub readonly id: Text,
  pub readonly landowner_id: Text,
  pub readonly saved: Gate,
  reader: Reader,
} where reader.owner == id

// Whether this is what `db` has for the gate, as it is until that row is next changed.
pub spec fn VisibleGate.is_as_saved(self, db: State) -> Bool {
  on_file.gate(db, @id) == @saved and db.gates.row(@id)?.owner == @landowner_id
}

// This is the only way to look inside a saved gate (see main.stet).
pub fn find_gate(db: State, user: User, id: Str) -> VisibleGate? {
  claim (result is not none) == on_file.may_see(db, user, id)

  // What they get is that gate's saved row and its landowner.
  claim if result is some(found) { found.id == id and found.is_as_saved(db) }

  stored = try db.gates.get(id)
  if not roles.is_staff(user.role) and stored.owner != user.id { return none }
  saved = try stored.read(private_rows.read_as(stored.owner))
  VisibleGate { id, landowner_id: stored.owner, saved, reader: private_rows.read_as(id) }
}

// Someone else's gate gets the same answer as one that doesn't exist.
pub fn gate(db: State, user: User, id: Str) -> VisibleGate {
  find_gate(db, user, id) else fail calls.not_found("There's no such gate.")
}

pub fn gate_in_use(db: State, user: User, id: Str) -> VisibleGate {
  found = gate(db, user, id)
  if found.saved.is_retired { fail calls.invalid("This gate has been retired.") }
  found
}

// Every gate that the caller may see, in order along the pipeline.
pub fn gates(db: State, user: User) -> List<VisibleGate> {
  claim every id: Text {
    on_file.may_see(db, user, id) == any found in result { found.id == id }
  }

  claim every found in result { found.is_as_saved(db) }
  claim every i in 1..result.size { result[i - 1].saved.milepost <= result[i].saved.milepost }

  var visible = db.gates.all().keys().filter_map(id => find_gate(db, user, id))
  visible.sort_by(it => it.saved.milepost)
  visible
}

pub fn VisibleGate.record_count(self, db: State) -> Int { db.records.count_under(@id) }

pub fn VisibleGate.record(self, db: State, number: Int) -> Record? {
  claim result == on_file.record(db, @id, number)

  stored = try db.records.get((@id, number))
  stored.read(@reader)
}

pub fn VisibleGate.latest_record(self, db: State) -> Record? {
  claim result == on_file.latest_record(db, @id)

  @record(db, @record_count(db))
}

// The companies that are listed for it, which include any with a padlock in its latest record.
pub fn VisibleGate.companies(self, db: State) -> List<Text> {
  claim if @is_as_saved(db) {
    every company: Text { result.has(company) == on_file.is_listed(db, @id, company) }
  }

  parties.companies_at_gate(@saved.companies, @latest_record(db)?.chain else [])
}

// By number.
pub fn VisibleGate.reports(self, db: State) -> Map<Int, Report> {
  claim every number: Int { result.get(number) == on_file.report(db, @id, number) }

  var reports = Map<Int, Report>()
  for row in db.reports.all().under(@id) {
    invariant every number: Int {
      is_to_come = _rest.rows_left().get((@id, number)) is not none
      reports.get(number) == if is_to_come { none } else { on_file.report(db, @id, number) }
    }

    if row.value().read(@reader) is some(report) { reports[row.key().1] = report }
  }

  reports
}

pub data OpenReport { key number: Int, text: Text }

// Whether these are just the gate's open reports, in their own words.
pub spec fn are_open_reports(db: State, gate_id: Str, shown: [OpenReport]) -> Bool {
  (every it in shown {
    on_file.report(db, gate_id, it.number)?.message.text == it.text
  })
    and every number: Int {
      on_file.is_report_open(db, gate_id, number) == any it in shown { it.number == number }
    }
}

pub fn VisibleGate.open_reports(self, db: State) -> List<OpenReport> {
  claim are_open_reports(db, @id, result)
  claim result.is_empty() == not on_file.has_open_report(db, @id)

  @reports(db)
    .filter((_, report) => report.answer is none)
    .map((number, report) => OpenReport { number, text: report.message.text })
}

// A supervisor's list of visits covers every gate, and an agent's those that are booked for them.
pub fn their_round(db: State, user: User) -> List<VisibleGate> {
  claim every id: Text {
    on_file.is_on_round(db, user, id) == any found in result { found.id == id }
  }

  claim every found in result { found.is_as_saved(db) }

  gates(db, user)
    .filter(it => roles.is_supervisor(user.role) or db.visits.get(it.id)?.agent_id == user.id)
}

// Why a company has to stay on a gate's list.
pub table Hold     | reason: Str {
  has_padlock      | "It has a padlock in the latest record."
  needs_supervisor | "Only a supervisor can take a company off a recorded gate."
}

// What stops the caller from taking a listed company off this gate, if anything does.
pub fn hold_on(db: State, user: User, gate: VisibleGate, company: Text) -> Hold? {
  claim (result is some(:has_padlock)) == on_file.has_padlock(db, gate.id, company)
  claim (result is none) == on_file.may_take_off(db, user, gate.id, company)

  latest = try gate.latest_record(db)
  if latest.chain.any(padlock => padlock.owner == :company(company)) { return :has_padlock }
  if roles.is_supervisor(user.role) { none } else { :needs_supervisor }
}

pub fn require_supervisor(rank: Int) {
  if not roles.is_supervisor(rank) { fail calls.forbidden("Only a supervisor can do that.") }
}
