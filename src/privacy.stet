// Proofs that a landowner's queries don't give away other people's affairs. Each function here asks
// a query, changes a secret and asks again. Nothing calls them.
import calls { CallError }
import error
import server/backend { Now, User }
import server/private_rows { Private }
import ./access
import ./account
import ./account { Me }
import ./gate_file
import ./gate_file { GateFile }
import ./history
import ./history { History }
import ./on_file
import ./register
import ./register { ListedGate }
import ./reports
import ./reports { ShownReport }
import ./rows { Deferral, Gate, Record, Report, UserName, Visit }
import ./state { State }

// Every query that a landowner may call. For a new one, add a case here and a function under Names.
pub type Query =
  | me
  | register
  | gate(id: Text)
  | history(id: Text, newest: Int?)
  | reports(id: Text)

type Reply =
  | me(Me)
  | register(List<ListedGate>)
  | gate(GateFile)
  | history(History)
  | reports(List<ShownReport>)
  | refused(CallError)
  | failed(error.Error)

fn reply_to(db: State, user: User, now: Now, query: Query) -> Reply fails nothing {
  ask(db, user, now, query) catch failure {
    match failure {
      CallError(refusal) => :refused(refusal)
      error.Error(fault) => :failed(fault)
    }
  }
}

fn ask(db: State, user: User, now: Now, query: Query) -> Reply {
  match query {
    :me => :me(account.me(user, db))
    :register => :register(register.list(user, db, now))
    :gate(id) => :gate(gate_file.show(user, db, now, id))
    :history(id, newest) => :history(history.page(user, db, id, newest))
    :reports(id) => :reports(reports.list(user, db, id))
  }
}

fn is_someone_elses(db: State, user: User, gate_id: Str) -> Bool {
  user.role < 1 and db.gates.get(gate_id)?.owner != user.id
}

// ## Bookings

pub fn booking_is_hidden(
  edit db: State,
  user: User,
  now: Now,
  query: Query,
  gate_id: Text,
  booking: Visit?,
) -> ProofOnly<Bool> fails nothing {
  claim result

  if not is_someone_elses(db, user, gate_id) { return proof_only(true) }
  before = reply_to(db, user, now, query)
  if booking is some(visit) { db.visits.put(gate_id, visit) } else { db.visits.remove(gate_id) }
  after = reply_to(db, user, now, query)
  proof_only(identical(before, after))
}

// ## Gates that are put off

// The register has a function of its own, below.
pub fn deferral_is_hidden(
  edit db: State,
  user: User,
  now: Now,
  query: Query,
  gate_id: Text,
  deferral: Deferral?,
) -> ProofOnly<Bool> fails nothing {
  proved require is_someone_elses(db, user, gate_id) and query is not :register
  claim result

  before = reply_to(db, user, now, query)
  set_deferral(edit db, gate_id, deferral)
  after = reply_to(db, user, now, query)
  proof_only(identical(before, after))
}

pub fn deferral_is_hidden_from_register(
  edit db: State,
  user: User,
  now: Now,
  gate_id: Text,
  deferral: Deferral?,
) -> ProofOnly<Bool> fails nothing {
  proved require is_someone_elses(db, user, gate_id)
  claim result

  gates = access.gates(db, user)
  prove every gate in gates { gate.id != gate_id }
  before = outcome(() => register.list(user, db, now))
  set_deferral(edit db, gate_id, deferral)
  after = outcome(() => register.list(user, db, now))
  prove identical(gates, access.gates(db, user))
  proof_only(identical(before, after))
}

fn set_deferral(edit db: State, gate_id: Str, deferral: Deferral?) {
  if deferral is some(row) { db.deferrals.put(gate_id, row) } else { db.deferrals.remove(gate_id) }
}

// ## Names
// The prover needs a function for each query here.

// Whether the user is a landowner, and this is someone else who isn't booked for any of their gates
// and has signed nothing there.
spec fn is_stranger(db: State, user: User, person_id: Str) -> Bool {
  user.role < 1 and person_id != user.id and not has_dealt_with(db, user, person_id)
}

spec fn has_dealt_with(db: State, user: User, person_id: Str) -> Bool {
  any gate_id: Text {
    on_file.may_see(db, user, gate_id)
      and (db.visits.row(gate_id)?.agent_id == person_id or any number: Int {
        on_file.record(db, gate_id, number)?.author_id == person_id
          or on_file.report(db, gate_id, number)?.message.author_id == person_id
          or on_file.report(db, gate_id, number)?.answer?.author_id == person_id
      })
  }
}

// The name is none if the person's invitation is withdrawn.
pub data Rename { person_id: Text, name: UserName? }

fn Rename.apply(self, edit db: State) {
  if @name is some(name) { db.names.put(@person_id, name) } else { db.names.remove(@person_id) }
}

type Outcome<T, E> = replied(T) | refused(E)

fn outcome<T, E>(f: fn() -> T fails E) -> Outcome<T, E> {
  :replied(f() catch failure { return :refused(failure) })
}

pub fn name_is_hidden_from_me(edit db: State, user: User, change: Rename) -> ProofOnly<Bool>
    fails nothing {
  proved require is_stranger(db, user, change.person_id)
  claim result

  before = outcome(() => account.me(user, db))
  change.apply(edit db)
  after = outcome(() => account.me(user, db))
  proof_only(identical(before, after))
}

pub fn name_is_hidden_from_register(
  edit db: State,
  user: User,
  now: Now,
  change: Rename,
) -> ProofOnly<Bool> fails nothing {
  proved require is_stranger(db, user, change.person_id)
  claim result

  gates = access.gates(db, user)
  prove every gate in gates { gate.landowner_id == user.id }
  before = outcome(() => register.list(user, db, now))
  change.apply(edit db)
  after = outcome(() => register.list(user, db, now))
  prove identical(gates, access.gates(db, user))
  proof_only(identical(before, after))
}

pub fn name_is_hidden_from_gate(
  edit db: State,
  user: User,
  now: Now,
  id: Text,
  change: Rename,
) -> ProofOnly<Bool> fails nothing {
  proved require is_stranger(db, user, change.person_id)
  claim result

  before = outcome(() => gate_file.show(user, db, now, id))
  change.apply(edit db)
  after = outcome(() => gate_file.show(user, db, now, id))
  proof_only(identical(before, after))
}

pub fn name_is_hidden_from_history(
  edit db: State,
  user: User,
  id: Text,
  newest: Int?,
  change: Rename,
) -> ProofOnly<Bool> fails nothing {
  proved require is_stranger(db, user, change.person_id)
  claim result

  before = outcome(() => history.page(user, db, id, newest))
  change.apply(edit db)
  after = outcome(() => history.page(user, db, id, newest))
  if (before, after) is (:replied(a), :replied(b)) {
    prove a.entries.size == b.entries.size
    prove every i in 0..a.entries.size {
      identical(a.entries[i].arrangement, b.entries[i].arrangement)
    }

    prove every i in 0..a.entries.size { identical(a.entries[i], b.entries[i]) }
  }

  proof_only(identical(before, after))
}

pub fn name_is_hidden_from_reports(
  edit db: State,
  user: User,
  id: Text,
  change: Rename,
) -> ProofOnly<Bool> fails nothing {
  proved require is_stranger(db, user, change.person_id)
  claim result

  before = outcome(() => reports.list(user, db, id))
  change.apply(edit db)
  after = outcome(() => reports.list(user, db, id))
  if (before, after) is (:replied(a), :replied(b)) {
    prove a.size == b.size
    prove every i in 0..a.size { a[i].number == b[i].number }
    prove every i in 0..a.size { identical(a[i], b[i]) }
  }

  proof_only(identical(before, after))
}

// ## Gates, records and reports

pub type NeighborsRow =
  | gate(Private<Gate>)
  | record(Int, Private<Record>)
  | report(Int, Private<Report>)

// This covers the refusal too, so someone else's gate looks like one that doesn't exist. The prover
// can't compare two walks of a changed table, so the other queries rest on their own claims, and on
// the tests in access.tests.
pub fn row_is_hidden_from_gate(
  edit db: State,
  user: User,
  now: Now,
  asked_id: Text,
  gate_id: Text,
  row: NeighborsRow,
) -> ProofOnly<Bool> fails nothing {
  claim result

  if not is_someone_elses(db, user, gate_id) { return proof_only(true) }
  asked = access.find_gate(db, user, asked_id)
  before = reply_to(db, user, now, :gate(asked_id))
  match row {
    :gate(gate) => if gate.owner != user.id { db.gates.put(gate_id, gate) }
    :record(number, record) => db.records.put((gate_id, number), record)
    :report(number, report) => db.reports.put((gate_id, number), report)
  }

  prove identical(asked, access.find_gate(db, user, asked_id))
  prove asked is none or asked_id != gate_id
  after = reply_to(db, user, now, :gate(asked_id))
  proof_only(identical(before, after))
}
