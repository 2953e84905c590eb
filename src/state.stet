// What the server saves, and the rules that every change has to follow. Rows are held in memory,
// and each change is synced to a log on disk before the reply is sent.
import server/members
import server/private_rows { Private }
import server/saved_state
import server/store
import ../share/chain { Chain, Padlock }
import ../share/passage
import ./on_file
import ./roles
import ./roles { Role }
import ./rows { Company, Deferral, Gate, Record, Report, UserName, Visit }

pub type State {
  // By user id. Show these to others, and not email addresses.
  pub names: store.Table<Text, UserName> = store.Table(),

  pub companies: store.Table<Text, Company> = store.Table(),  // by id

  // By id. Each row's owner is the gate's landowner, or "" if they have no account.
  pub gates: store.Table<Text, Private<Gate>> = store.Table(),

  // By gate and number, counting from 1. Each row's owner is its gate, and not the landowner, so
  // that the history needn't be rewritten when a gate changes hands.
  pub records: store.Table<(Text, Int), Private<Record>> = store.Table(),
  pub reports: store.Table<(Text, Int), Private<Report>> = store.Table(),

  pub visits: store.Table<Text, Visit> = store.Table(),  // by gate

  // By gate.
  pub deferrals: store.Table<Text, Deferral, store.InMemory, DeferralIndexes> = store.Table(),
}

pub State is store.Tables

pub data DeferralIndexes { ends: store.Due }

pub DeferralIndexes is store.Indexes<Text, Deferral> {
  fn add_keys(edit self, _gate_id: Text, deferral: Deferral) {
    @ends.add(deferral.until.start_of_day())
  }
}

pub const database = saved_state.Database<State>.new()

// Users sign in with an email address that they've shown is theirs. Their session is in a cookie.
pub const store_options: saved_state.Options = saved_state.Options {
  members: members.Options {
    token_transport: :cookie,
    names: :confirmed_emails,
    top_role: Role.supervisor.rank(),  // so that a supervisor who leaves can be removed by another
  },
}

pub State is saved_state.Stored {
  keeps_members = true
  keeps_jobs = true
  staff_role = Role.agent.rank()

  // This runs after every change, and if a rule is broken, nothing is saved. Each subject's rules
  // have a section below, where a `proved require` has the prover show that no mutation breaks one.
  fn rules(before: State, after: State, edit tx: saved_state.Tx) {
    // A new table won't compile until it's listed here, which is a reminder to give it rules.
    State { names: _, companies: _, gates: _, records: _, reports: _, visits: _, deferrals: _ } =
      after

    name_rules(before, after, edit tx)
    company_rules(before, after, edit tx)
    gate_rules(before, after, edit tx)
    record_rules(before, after, edit tx)
    report_rules(before, after, edit tx)
    visit_rules(before, after, edit tx)
    deferral_rules(before, after, edit tx)

    // A function only hands its helpers' `proved require` lines on to its callers if it has one of
    // its own. Without this, they would have to hold for any two states.
    proved require true
  }

  // These run after every change too, and on all the rows when a new release first starts. A row
  // that broke one would be passed over in silence, as if it had never been saved.
  fn invariants(before: State, after: State, edit checks: saved_state.Checks) {
    State { records, reports, .. } = after

    records_can_be_found = records.all_changes(before.records, (key, _, row) => {
      row?.owner == key.0 and after.is_numbered_in_turn(key)
    })

    kept_records = checks.keeps_rule(
      "a gate's records are its own, and are numbered from 1 without gaps",
      records_can_be_found,
    )
    proved require kept_records

    reports_can_be_read = reports.all_changes(before.reports, (key, _, row) => row?.owner == key.0)
    kept_reports = checks.keeps_rule("a gate's reports are its own", reports_can_be_read)
    proved require kept_reports

    // The first rule covers this too, but the prover can't follow that through a start.
    has_sound_start = before.records.size() > 0 or after.can_find_all_records()
    checks.guard_rule("the records that a server starts with can all be found", has_sound_start)
    proved require if before.is_valid() and checks.have_passed() { after.is_valid() }
  }
}

// ## What the invariants check

// If each of a gate's records has a number from 1 to their count, then there's no gap.
fn State.is_numbered_in_turn(self, key: (Text, Int)) -> Bool {
  count = @records.count_under(key.0)
  1 <= key.1 <= count and @records.has((key.0, count))
}

fn State.can_find_all_records(self) -> Bool {
  claim if result { @has_sound_records() }

  for key in @records.all().keys() {
    if @records.get(key)?.owner != key.0 or not @is_numbered_in_turn(key) { return false }
  }

  true
}

// This is proved of the rows that a server starts with, and of what every change leaves.
pub spec fn State.is_valid(self) -> Bool { @has_sound_records() and @has_sound_reports() }

spec fn State.has_sound_records(self) -> Bool {
  every key: (Text, Int) {
    if @records.row(key) is some(row) {
      count = @records.count_in(:under(key.0))
      row.owner == key.0
        and 1 <= key.1 <= count <= Int.max_value()
        and @records.row((key.0, count)) is not none
    }
  }
}

spec fn State.has_sound_reports(self) -> Bool {
  every key: (Text, Int) {
    if @reports.row(key) is some(row) { row.owner == key.0 }
  }
}

pub proof fn new_state_is_valid() { claim State {}.is_valid() }

// ## Rules for people's names

fn name_rules(before: State, after: State, edit tx: saved_state.Tx) {
  only_staff_name_others = tx.keeps_rule(
    "only staff can set someone else's name",
    after.names.all_changes(before.names, (id, _, _) => id == tx.user_id or by_staff(tx)),
  )
  proved require only_staff_name_others

  only_supervisors_rename = tx.keeps_rule(
    "only a supervisor renames someone",
    after.names.all_changes(before.names, (_, old_name, new_name) => {
      old_name is none or new_name is none or old_name == new_name or by_supervisor(tx)
    }),
  )
  proved require only_supervisors_rename
}

// ## Rules for companies, and for which of them a gate lists

fn company_rules(before: State, after: State, edit tx: saved_state.Tx) {
  only_supervisors_edit = tx.keeps_rule(
    "only a supervisor changes a company, and nobody deletes one",
    after.companies.all_changes(before.companies, (_, _, company) => {
      by_supervisor(tx) and company is not none
    }),
  )
  proved require only_supervisors_edit

  // A list of gates would panic on a company that it couldn't name, and so hide all the others.
  named_companies_exist = tx.keeps_rule(
    "a gate and a chain only name companies that exist",
    gates_name_real_companies(before, after) and chains_name_real_companies(before, after),
  )
  proved require named_companies_exist

  // A company that dropped out of a gate's parties would be locked out with nobody the wiser.
  records_take_none_off = tx.keeps_rule(
    "a record takes no company off its gate",
    after.records.all_changes(before.records, (key, _, _) => keeps_companies(before, after, key.0)),
  )
  proved require records_take_none_off

  only_supervisors_take_off = tx.keeps_rule(
    "only a supervisor takes a company off a recorded gate",
    after.gates.all_changes(before.gates, (id, _, _) => {
      by_supervisor(tx) or keeps_companies(before, after, id)
    }),
  )
  proved require only_supervisors_take_off
}

fn gates_name_real_companies(before: State, after: State) -> Bool {
  after.gates.all_changes(before.gates, (id, _, row) => {
    if row is none { return true }
    gate = after.gate(id) else return false
    gate.companies == before.gate(id)?.companies
      or gate.companies.all(it => after.companies.has(it))
  })
}

fn chains_name_real_companies(before: State, after: State) -> Bool {
  after.records.all_changes(before.records, (key, _, _) => {
    record = after.record(key) else return false
    record.chain.all(padlock => padlock.owner is not :company(id) or after.companies.has(id))
  })
}

// Whether each company that was a party to this gate still is, if the gate had a record.
fn keeps_companies(before: State, after: State, gate_id: Str) -> Bool {
  earlier = before.latest_chain(gate_id) else return true
  (listed, chain) = (after.ticked_companies(gate_id), after.latest_chain(gate_id) else [])
  before.ticked_companies(gate_id).all(id => is_party(listed, chain, id))
    and earlier.all(padlock => padlock.owner is not :company(id) or is_party(listed, chain, id))
}

fn is_party(listed: [Text], chain: [Padlock], company_id: Text) -> Bool {
  listed.has(company_id) or chain.any(padlock => padlock.owner == :company(company_id))
}

// ## Rules for gates

fn gate_rules(before: State, after: State, edit tx: saved_state.Tx) {
  only_staff_edit = tx.keeps_rule(
    "only staff change a gate, and nobody deletes one",
    after.gates.all_changes(before.gates, (_, _, gate) => by_staff(tx) and gate is not none),
  )
  proved require only_staff_edit

  only_supervisors_retire = tx.keeps_rule(
    "only a supervisor retires a gate",
    after.gates.all_changes(before.gates, (id, _, _) => {
      by_supervisor(tx) or before.is_retired(id) == after.is_retired(id)
    }),
  )
  proved require only_supervisors_retire
}

// ## Rules for records

fn record_rules(before: State, after: State, edit tx: saved_state.Tx) {
  history_is_fixed = tx.keeps_rule(
    "a record is never changed or removed",
    after.records.all_old_rows(before.records, _ => false),
  )
  proved require history_is_fixed

  follows_the_latest = tx.keeps_rule(
    "a record comes straight after its gate's latest",
    after.records.all_changes(before.records, (key, _, _) => {
      before.gates.has(key.0) and key.1 == before.records.count_under(key.0) + 1
    }),
  )
  proved require follows_the_latest

  only_staff_record = tx.keeps_rule(
    "only staff record a chain",
    after.records.all_changes(before.records, (_, _, _) => by_staff(tx)),
  )
  proved require only_staff_record

  names_its_author = tx.keeps_rule(
    "a record names the person who saved it",
    after.records.all_changes(before.records, (key, _, _) => {
      after.record(key)?.author_id == tx.user_id
    }),
  )
  proved require names_its_author

  names_its_landowner = tx.keeps_rule(
    "a record says whose gate it was",
    after.records.all_changes(before.records, (key, _, _) => {
      after.record(key)?.landowner_id == after.gates.get(key.0)?.owner
    }),
  )
  proved require names_its_landowner
}

// ## Rules for reports

fn report_rules(before: State, after: State, edit tx: saved_state.Tx) {
  // A retired gate is on no list of visits. Earlier releases may have left one a report.
  none_is_stranded = tx.keeps_rule(
    "no open report is stranded at a retired gate",
    retires_only_answered_gates(before, after) and reports_only_gates_in_use(before, after),
  )
  proved require none_is_stranded

  all_are_genuine = tx.keeps_rule(
    "reports and answers come from those they name, and stay as written",
    after.reports.all_changes(before.reports, (key, _, _) => {
      after.report(key) is some(report) and is_genuine(before.report(key), report, tx)
    }),
  )
  proved require all_are_genuine

  // This is only guarded, since a proof doesn't know that an export's `user` is `tx.user_id`.
  // `reports.add` has a claim that says the same of its `user`.
  tx.guard_rule(
    "only a gate's landowner or the staff report trouble with it",
    after.reports.all_changes(before.reports, (key, _, _) => {
      gate = after.gates.get(key.0) else return false
      by_staff(tx) or (not gate.owner.is_empty() and gate.owner == tx.user_id)
    }),
  )
}

fn retires_only_answered_gates(before: State, after: State) -> Bool {
  after.gates.all_changes(before.gates, (id, _, _) => {
    before.is_retired(id) or not after.is_retired(id) or not after.has_open_report(id)
  })
}

fn reports_only_gates_in_use(before: State, after: State) -> Bool {
  after.reports.all_changes(before.reports, (key, earlier, _) => {
    earlier is not none or not after.is_retired(key.0)
  })
}

// A report is added in its writer's name, and all that can then happen is that the staff answer it.
fn is_genuine(earlier: Report?, report: Report, tx: saved_state.Tx) -> Bool {
  if earlier is some(open) {
    return by_staff(tx)
      and open == Report { message: report.message }
      and report.answer?.author_id == tx.user_id
  }

  report.message.author_id == tx.user_id and report.answer is none
}

// ## Rules for visits

fn visit_rules(before: State, after: State, edit tx: saved_state.Tx) {
  // An agent ends a visit by putting its gate right.
  only_supervisors_book = tx.keeps_rule(
    "only a supervisor books a visit",
    after.visits.all_changes(before.visits, (_, _, visit) => {
      by_supervisor(tx) or (by_staff(tx) and visit is none)
    }),
  )
  proved require only_supervisors_book
}

// ## Rules for deferrals

fn deferral_rules(before: State, after: State, edit tx: saved_state.Tx) {
  only_supervisors_put_off = tx.keeps_rule(
    "only a supervisor puts a gate off",
    after.deferrals.all_changes(before.deferrals, (_, _, deferral) => {
      by_supervisor(tx) or deferral is none
    }),
  )
  proved require only_supervisors_put_off

  // An agent brings a gate back by what they record, edit or answer there.
  ends_only_for_a_cause = tx.keeps_rule(
    "only the staff, a new report or its day brings a gate back",
    after.deferrals.all_changes(before.deferrals, (id, earlier, _) => {
      by_staff(tx)
        or after.reports.count_under(id) > before.reports.count_under(id)
        or (earlier is some(deferral) and tx.now >= deferral.until.start_of_day())
    }),
  )
  proved require ends_only_for_a_cause

  // The supervisor who put the gate off can't have known of these.
  new_trouble_ends_it = tx.keeps_rule(
    "a gate that's newly reported or left open doesn't stay put off",
    opened_gates_come_back(before, after) and reported_gates_come_back(before, after),
  )
  proved require new_trouble_ends_it
}

fn opened_gates_come_back(before: State, after: State) -> Bool {
  after.records.all_changes(before.records, (key, _, _) => {
    not after.deferrals.has(key.0) or before.stands_open(key.0) or not after.stands_open(key.0)
  })
}

fn reported_gates_come_back(before: State, after: State) -> Bool {
  after.reports.all_changes(before.reports, (key, earlier, _) => {
    not after.deferrals.has(key.0) or earlier is not none
  })
}

// ## What the rules read
// They share none of this with the queries and mutations that they check.

fn by_staff(tx: saved_state.Tx) -> Bool { roles.is_staff(tx.role) }
fn by_supervisor(tx: saved_state.Tx) -> Bool { roles.is_supervisor(tx.role) }

// Returns none if the row has another owner, as one would that was filed under the wrong gate.
fn opened<T>(row: Private<T>, owner: Str) -> read T? {
  from row

  row.read(private_rows.read_as(owner))
}

fn State.gate(self, id: Str) -> Gate? {
  row = try @gates.get(id)
  opened(row, row.owner)
}

fn State.record(self, key: (Text, Int)) -> Record? { opened(try @records.get(key), key.0) }
fn State.report(self, key: (Text, Int)) -> Report? { opened(try @reports.get(key), key.0) }

fn State.is_retired(self, gate_id: Str) -> Bool { @gate(gate_id)?.is_retired == true }

fn State.ticked_companies(self, gate_id: Str) -> List<Text> { @gate(gate_id)?.companies else [] }

fn State.latest_chain(self, gate_id: Str) -> Chain? {
  @record((gate_id, @records.count_under(gate_id)))?.chain
}

fn State.stands_open(self, gate_id: Str) -> Bool {
  @latest_chain(gate_id) is some(chain) and not passage.holds_shut(chain)
}

fn State.has_open_report(self, gate_id: Str) -> Bool {
  claim result == on_file.has_open_report(self, gate_id)

  @reports.all().under(gate_id).keys().any(key => @report(key) is some(it) and it.answer is none)
}
