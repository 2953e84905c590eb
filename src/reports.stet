// Reports of trouble at a gate. The register only knows what was last recorded, and it's usually
// the landowner who first finds that the chain has been rehung since.
import calls
import server/backend { Staff, Tx, User }
import server/private_rows { Private }
import ./access
import ./account
import ./bookings
import ./deferrals
import ./on_file
import ./rows { Message, Report, Signed }
import ./state { State }

const max_open_reports = 10

pub data ShownMessage { text: Text, author: Text, at: Moment }
pub data ShownReport { key number: Int, message: ShownMessage, answer: ShownMessage? }

// Those that are still open come first, and then the newest.
export query list(user: User, db: State, id: Text) -> List<ShownReport> {
  claim succeeds == on_file.may_see(db, user, id)

  // It has all of that gate's reports, and no others.
  claim if succeeds {
    every number: Int {
      (on_file.report(db, id, number) is not none) == any it in result { it.number == number }
    }
  }

  claim if succeeds {
    every it in result { it.is_from(db, id) }
  }

  reports = access.gate(db, user, id).reports(db).map((number, report) => (number, report))
  reports
    .sorted_by(((number, report)) => (report.answer is not none, -number))
    .map(((number, report)) => shown_report(db, number, report))
}

spec fn ShownReport.is_from(self, db: State, gate_id: Str) -> Bool {
  Report { message, answer } = on_file.report(db, gate_id, @number) else return false
  self == ShownReport {
    number: @number,
    message: as_shown(db, message),
    answer: answer.map(it => as_shown(db, it)),
  }
}

spec fn as_shown(db: State, signed: Signed) -> ShownMessage {
  ShownMessage {
    text: signed.text,
    author: on_file.person_name(db, signed.author_id),
    at: signed.at,
  }
}

fn shown_report(db: State, number: Int, report: Report) -> ShownReport {
  ShownReport {
    number,
    message: shown(db, report.message),
    answer: report.answer.map(it => shown(db, it)),
  }
}

fn shown(db: State, signed: Signed) -> ShownMessage {
  ShownMessage { text: signed.text, author: account.name_of(db, signed.author_id), at: signed.at }
}

export mutation add(user: User, edit db: State, edit tx: Tx, id: Text, text: Message) {
  claim if succeeds {
    on_file.may_see(old db, user, id) and on_file.is_in_use(old db, id)
  }

  claim if succeeds {
    on_file.is_deferral_settled(old db, db, id, tx.now) and db.deferrals.row(id) is none
  }

  gate = access.gate_in_use(db, user, id)
  if gate.open_reports(db).size >= max_open_reports {
    fail calls.invalid("This gate already has {max_open_reports} reports waiting for an answer.")
  }

  report = Report { message: Signed { text, author_id: tx.user_id, at: tx.now } }
  db.reports.insert((id, db.reports.count_under(id) + 1), Private(id, report))
  deferrals.settle(edit db, user, id, :report, tx.now)
}

export mutation answer(
  staff: Staff,
  edit db: State,
  edit tx: Tx,
  id: Text,
  number: Int,
  text: Message,
) {
  claim if succeeds { on_file.is_deferral_settled(old db, db, id, tx.now) }

  user = User.of_staff(staff)
  reports = access.gate(db, user, id).reports(db)
  report = reports.get(number) else fail calls.not_found("There's no such report.")
  if report.answer is some(earlier) {
    fail calls.invalid("{account.name_of(db, earlier.author_id)} has already answered this report.")
  }

  answer = Signed { text, author_id: tx.user_id, at: tx.now }
  db.reports.put((id, number), Private(id, Report { ..report, answer }))
  bookings.end_if_done(edit db, user, id, tx.now)
  deferrals.settle(edit db, user, id, :nothing, tx.now)
}
