// What the server saves, and the rules that every change has to follow. Rows are held in memory,
// and each change is synced to a log on disk before the reply is sent.
import server/members
import server/private_rows { Private }
import server/saved_state
import server/store
import ../share/chain { Chain, Padlock }
import ../share/passage
import ./on_file
import ./roles
import ./roles { Role }
import ./rows { Company, Deferral, Gate, Record, Report, UserName, Visit }

pub type State {
  // By user id. Show these to others, and not email addresses.
  pub names: store.Table<Text, UserName> = store.Table(),

  pub companies: store.Table<Text, Company> = store.Table(),  // by id

  // By id. Each row's owner is the gate's landowner, or "" if they have no account.
  pub gates: store.Table<Text, Private<Gate>> = store.Table(),

  // By gate and number, counting from 1. Each row's owner is its gate, and not the landowner, so
  // that the history needn't be rewritten when a gate changes hands.
  pub records: store.Table<(Text, Int), Private<Record>> = store.Table(),
  pub reports: store.Table<(Text, Int), Private<Report>> = store.Table(),

  pub visits: store.Table<Text, Visit> = store.Table(),  // by gate

  // By gate.
  pub deferrals: store.Table<Text, Deferral, store.InMemory, DeferralIndexes> = store.Table(),
}

pub State is store.Tables

pub data DeferralIndexes { ends: store.Due }

pub DeferralIndexes is store.Indexes<Text, Deferral> {
  fn add_keys(edit self, _gate_id: Text, deferral: Deferral) {
    @ends.add(deferral.until.start_of_day())
  }
}

pub const database = saved_state.Database<State>.new()

// Users sign in with an email address that they've shown is theirs. Their session is in a cookie.
pub const store_options: saved_state.Options = saved_state.Options {
  members: members.Options {
    token_transport: :cookie,
    names: :confirmed_emails,
    top_role: Role.supervisor.rank(),  // so that a supervisor who leaves can be removed by another
  },
}

pub State is saved_state.Stored {
  keeps_members = true
  keeps_jobs = true
  staff_role = Role.agent.rank()

  // This runs after every change, and if a rule is broken, nothing is saved. Each `proved require`
  // also has the prover show that no mutation can break its rule.
  fn rules(before: State, after: State, edit tx: saved_state.Tx) {
    State { names, companies, gates, records, reports, visits, deferrals } = after
    (is_staff, is_supervisor) = (roles.is_staff(tx.role), roles.is_supervisor(tx.role))

    only_own_name = names.all_changes(before.names, (member_id, _, _) => member_id == tx.user_id)
    kept_names = tx.keeps_rule("only staff can set someone else's name", only_own_name or is_staff)
    proved require kept_names

    nobody_is_renamed = names.all_changes(before.names, (_, old_name, new_name) => {
      old_name is none or new_name is none or old_name == new_name
    })

    kept_renaming =
      tx.keeps_rule("only a supervisor renames someone", nobody_is_renamed or is_supervisor)
    proved require kept_renaming

    supervisors_keep_companies = companies.all_changes(
      before.companies,
      (_, _, company) => is_supervisor and company is not none,
    )
    kept_companies = tx.keeps_rule(
      "only a supervisor changes a company, and nobody deletes one",
      supervisors_keep_companies,
    )
    proved require kept_companies

    staff_keep_gates =
      gates.all_changes(before.gates, (_, _, gate) => is_staff and gate is not none)
    kept_gates = tx.keeps_rule("only staff change a gate, and nobody deletes one", staff_keep_gates)
    proved require kept_gates

    keeps_retirement =
      gates.all_changes(before.gates, (id, _, _) => before.is_retired(id) == after.is_retired(id))
    kept_retirement =
      tx.keeps_rule("only a supervisor retires a gate", keeps_retirement or is_supervisor)
    proved require kept_retirement

    // A retired gate is on no list of visits. Earlier releases may have left one a report.
    retired_when_answered = gates.all_changes(before.gates, (id, _, _) => {
      before.is_retired(id) or not after.is_retired(id) or not after.has_open_report(id)
    })

    reported_in_use = reports.all_changes(before.reports, (key, earlier, _) => {
      earlier is not none or not after.is_retired(key.0)
    })

    kept_answerable = tx.keeps_rule(
      "no open report is stranded at a retired gate",
      retired_when_answered and reported_in_use,
    )
    proved require kept_answerable

    history_is_fixed = records.all_old_rows(before.records, _ => false)
    kept_history = tx.keeps_rule("a record is never changed or removed", history_is_fixed)
    proved require kept_history

    follows_latest = records.all_changes(before.records, (key, _, _) => {
      before.gates.has(key.0) and key.1 == before.records.count_under(key.0) + 1
    })

    kept_order = tx.keeps_rule("a record comes straight after its gate's latest", follows_latest)
    proved require kept_order

    staff_add_records = records.all_changes(before.records, (_, _, _) => is_staff)
    kept_recorders = tx.keeps_rule("only staff record a chain", staff_add_records)
    proved require kept_recorders

    is_signed = records.all_changes(before.records, (key, _, row) => {
      row?.read(private_rows.read_as(key.0))?.author_id == tx.user_id
    })

    kept_signature = tx.keeps_rule("a record names the person who saved it", is_signed)
    proved require kept_signature

    names_landowner = records.all_changes(before.records, (key, _, row) => {
      row?.read(private_rows.read_as(key.0))?.landowner_id == gates.get(key.0)?.owner
    })

    kept_landowner = tx.keeps_rule("a record says whose gate it was", names_landowner)
    proved require kept_landowner

    // A list of gates would panic on a company that it couldn't name, and so hide all the others.
    gates_name_companies = gates.all_changes(before.gates, (_, old_row, new_row) => {
      stored = new_row else return true
      gate = stored.read(private_rows.read_as(stored.owner)) else return false
      earlier = old_row?.read(private_rows.read_as(old_row?.owner else ""))
      gate.companies == earlier?.companies or gate.companies.all(id => companies.has(id))
    })

    records_name_companies = records.all_changes(before.records, (key, _, row) => {
      record = row?.read(private_rows.read_as(key.0)) else return false
      record.chain.all(padlock => padlock.owner is not :company(id) or companies.has(id))
    })

    kept_parties = tx.keeps_rule(
      "a gate and a chain only name companies that exist",
      gates_name_companies and records_name_companies,
    )
    proved require kept_parties

    // A company that dropped out of a gate's parties would be locked out with nobody the wiser.
    records_keep_parties =
      records.all_changes(before.records, (key, _, _) => keeps_companies(before, after, key.0))
    kept_listing = tx.keeps_rule("a record takes no company off its gate", records_keep_parties)
    proved require kept_listing

    edits_keep_parties = gates.all_changes(before.gates, (id, _, _) => {
      is_supervisor or keeps_companies(before, after, id)
    })

    kept_unlisting =
      tx.keeps_rule("only a supervisor takes a company off a recorded gate", edits_keep_parties)
    proved require kept_unlisting

    // An agent ends a visit by putting its gate right.
    supervisors_book = visits.all_changes(
      before.visits,
      (_, _, visit) => is_supervisor or (is_staff and visit is none),
    )
    kept_bookings = tx.keeps_rule("only a supervisor books a visit", supervisors_book)
    proved require kept_bookings

    supervisors_put_off =
      deferrals.all_changes(before.deferrals, (_, _, deferral) => is_supervisor or deferral is none)
    kept_deferrals = tx.keeps_rule("only a supervisor puts a gate off", supervisors_put_off)
    proved require kept_deferrals

    // An agent brings a gate back by what they record, edit or answer there.
    ends_for_a_cause = deferrals.all_changes(before.deferrals, (id, earlier, _) => {
      is_staff
        or reports.count_under(id) > before.reports.count_under(id)
        or (earlier is some(deferral) and tx.now >= deferral.until.start_of_day())
    })

    kept_ending =
      tx.keeps_rule("only the staff, a new report or its day brings a gate back", ends_for_a_cause)
    proved require kept_ending

    // The supervisor who put the gate off can't have known of these.
    openings_come_back = records.all_changes(before.records, (key, _, _) => {
      not deferrals.has(key.0) or before.stands_open(key.0) or not after.stands_open(key.0)
    })

    reports_come_back = reports.all_changes(before.reports, (key, earlier, _) => {
      not deferrals.has(key.0) or earlier is not none
    })

    kept_in_sight = tx.keeps_rule(
      "a gate that's newly reported or left open doesn't stay put off",
      openings_come_back and reports_come_back,
    )
    proved require kept_in_sight

    reports_are_genuine = reports.all_changes(before.reports, (key, old_row, new_row) => {
      reader = private_rows.read_as(key.0)
      report = new_row?.read(reader) else return false
      is_genuine(old_row?.read(reader), report, tx)
    })

    kept_wording = tx.keeps_rule(
      "reports and answers come from those they name, and stay as written",
      reports_are_genuine,
    )
    proved require kept_wording

    // This is only guarded, since a proof doesn't know that an export's `user` is `tx.user_id`.
    // `reports.add` has a claim that says the same of its `user`.
    may_report = reports.all_changes(before.reports, (key, _, _) => {
      gate = gates.get(key.0) else return false
      is_staff or (not gate.owner.is_empty() and gate.owner == tx.user_id)
    })

    tx.guard_rule("only a gate's landowner or the staff report trouble with it", may_report)
  }

  // These run after every change too, and on all the rows when a new release first starts. A row
  // that broke one would be passed over in silence, as if it had never been saved.
  fn invariants(before: State, after: State, edit checks: saved_state.Checks) {
    State { records, reports, .. } = after

    records_can_be_found = records.all_changes(before.records, (key, _, row) => {
      row?.owner == key.0 and after.is_numbered_in_turn(key)
    })

    kept_records = checks.keeps_rule(
      "a gate's records are its own, and are numbered from 1 without gaps",
      records_can_be_found,
    )
    proved require kept_records

    reports_can_be_read = reports.all_changes(before.reports, (key, _, row) => row?.owner == key.0)
    kept_reports = checks.keeps_rule("a gate's reports are its own", reports_can_be_read)
    proved require kept_reports

    // The first rule covers this too, but the prover can't follow that through a start.
    has_sound_start = before.records.size() > 0 or after.can_find_all_records()
    checks.guard_rule("the records that a server starts with can all be found", has_sound_start)
    proved require if before.is_valid() and checks.have_passed() { after.is_valid() }
  }
}

// If each of a gate's records has a number from 1 to their count, then there's no gap.
fn State.is_numbered_in_turn(self, key: (Text, Int)) -> Bool {
  count = @records.count_under(key.0)
  1 <= key.1 <= count and @records.has((key.0, count))
}

fn State.can_find_all_records(self) -> Bool {
  claim if result { @has_sound_records() }

  for key in @records.all().keys() {
    if @records.get(key)?.owner != key.0 or not @is_numbered_in_turn(key) { return false }
  }

  true
}

// This is proved of the rows that a server starts with, and of what every change leaves.
pub spec fn State.is_valid(self) -> Bool { @has_sound_records() and @has_sound_reports() }

spec fn State.has_sound_records(self) -> Bool {
  every key: (Text, Int) {
    if @records.row(key) is some(row) {
      count = @records.count_in(:under(key.0))
      row.owner == key.0
        and 1 <= key.1 <= count <= Int.max_value()
        and @records.row((key.0, count)) is not none
    }
  }
}

spec fn State.has_sound_reports(self) -> Bool {
  every key: (Text, Int) {
    if @reports.row(key) is some(row) { row.owner == key.0 }
  }
}

pub proof fn new_state_is_valid() { claim State {}.is_valid() }

// Whether each company that was a party to this gate still is, if the gate had a record.
fn keeps_companies(before: State, after: State, gate_id: Str) -> Bool {
  earlier = before.latest_chain(gate_id) else return true
  (listed, chain) = (after.ticked_companies(gate_id), after.latest_chain(gate_id) else [])
  before.ticked_companies(gate_id).all(id => is_party(listed, chain, id))
    and earlier.all(padlock => padlock.owner is not :company(id) or is_party(listed, chain, id))
}

fn is_party(listed: [Text], chain: [Padlock], company_id: Text) -> Bool {
  listed.has(company_id) or chain.any(padlock => padlock.owner == :company(company_id))
}

fn State.ticked_companies(self, gate_id: Str) -> List<Text> {
  row = @gates.get(gate_id) else return []
  row.read(private_rows.read_as(row.owner))?.companies else []
}

fn State.is_retired(self, gate_id: Str) -> Bool {
  row = @gates.get(gate_id) else return false
  row.read(private_rows.read_as(row.owner))?.is_retired == true
}

fn State.has_open_report(self, gate_id: Str) -> Bool {
  claim result == on_file.has_open_report(self, gate_id)

  @reports.all().under(gate_id).keys().any(key => {
    @reports.get(key)?.read(private_rows.read_as(gate_id)) is some(report) and report.answer is none
  })
}

fn State.latest_chain(self, gate_id: Str) -> Chain? {
  row = try @records.get((gate_id, @records.count_under(gate_id)))
  row.read(private_rows.read_as(gate_id))?.chain
}

fn State.stands_open(self, gate_id: Str) -> Bool {
  @latest_chain(gate_id) is some(chain) and not passage.holds_shut(chain)
}

// A report is added in its writer's name, and all that can then happen is that the staff answer it.
fn is_genuine(earlier: Report?, report: Report, tx: saved_state.Tx) -> Bool {
  if earlier is some(open) {
    return roles.is_staff(tx.role)
      and open == Report { message: report.message }
      and report.answer?.author_id == tx.user_id
  }

  report.message.author_id == tx.user_id and report.answer is none
}
