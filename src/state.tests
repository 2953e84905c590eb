// These tests break each rule in `State.rules` on purpose. The mutations never do, so nothing else
// would notice if a rule were weakened or removed.
import time
import ../share/chains { gate_end, landowner_alone, padlock, post_end }
import ./rows { Signed }

fn gate_of(landowner_id: Str, is_retired: Bool = false) -> Private<Gate> {
  Private(landowner_id, Gate {
    name: "Creek",
    milepost: 1.5,
    companies: [],
    directions: "",
    is_retired,
  })
}

fn record_by(author_id: Str, gate_id: Str = "creek") -> Private<Record> {
  Private(gate_id, blank_record(author_id))
}

fn blank_record(author_id: Str) -> Record {
  Record { chain: [], companies: [], note: "", author_id, at: Moment.epoch(), landowner_id: "ann" }
}

fn visit_by(agent_id: Str) -> Visit { Visit { agent_id, due: time.date(Moment.epoch()) } }

fn deferral() -> Deferral {
  Deferral { until: time.date(Moment.epoch() + 24h), reason: "Flooded" }
}

fn signed_by(author_id: Str) -> Signed { Signed { text: "Hello", author_id, at: Moment.epoch() } }

fn report_by(author_id: Str, answered_by: Str? = none) -> Private<Report> {
  Private("creek", Report {
    message: signed_by(author_id),
    answer: answered_by.map(it => signed_by(it)),
  })
}

// Ann has one gate, which Hal has recorded once. Her first report is answered, and her second
// isn't.
fn sample_state() -> State {
  var sample = State {}
  sample.names.insert("hal", "Hal")
  sample.companies.insert("power", Company { name: "Power", paint: :blue })
  sample.gates.insert("creek", gate_of("ann"))
  sample.records.insert(("creek", 1), record_by("hal"))
  sample.reports.insert(("creek", 1), report_by("ann", answered_by: "hal"))
  sample.reports.insert(("creek", 2), report_by("ann"))
  sample.visits.insert("creek", visit_by("hal"))
  sample
}

fn is_allowed(user_id: Str, role: Role, make_edit: fn(edit State)) -> Bool {
  is_allowed_after(sample_state(), user_id, role, make_edit)
}

fn is_allowed_after(before: State, user_id: Str, role: Role, make_edit: fn(edit State)) -> Bool {
  var after = copy before, tx = saved_state.fake_tx(user_id, Moment.epoch(), role.rank())
  make_edit(edit after)
  saved_state.run_rules(before, after, edit tx)
  tx.broken_rule is none
}

test "only staff can set someone else's name" {
  expect is_allowed("ann", :landowner, db => db.names.put("ann", "Ann"))
  expect not is_allowed("bo", :landowner, db => db.names.put("ann", "Ann"))
  expect is_allowed("gus", :agent, db => db.names.put("ann", "Ann"))
}

test "only a supervisor renames someone" {
  expect is_allowed("sue", :supervisor, db => db.names.put("hal", "Harold"))
  expect is_allowed("gus", :agent, db => db.names.put("hal", "Hal"))
  expect not is_allowed(each("gus", "hal"), :agent, db => db.names.put("hal", "Harold"))
  expect not is_allowed("hal", :landowner, db => db.names.put("hal", "Harold"))
}

test "only a supervisor changes a company, and nobody deletes one" {
  (id, crew) = (each("power", "new"), Company { name: "Crew", paint: :teal })
  expect is_allowed("sue", :supervisor, db => db.companies.put(id, crew))
  expect not is_allowed("gus", each(Role.agent, Role.landowner), db => db.companies.put(id, crew))
  expect not is_allowed("sue", :supervisor, db => db.companies.remove("power"))
}

test "only staff change a gate, and nobody deletes one" {
  id = each("creek", "new")
  expect is_allowed("gus", :agent, db => db.gates.put(id, gate_of("bo")))
  expect not is_allowed(each("ann", "bo"), :landowner, db => db.gates.put(id, gate_of("bo")))
  expect not is_allowed("sue", :supervisor, db => db.gates.remove("creek"))
}

test "only a supervisor retires a gate" {
  var before = sample_state()
  before.reports.remove(("creek", 2))
  (id, retired) = (each("creek", "new"), gate_of("ann", is_retired: true))
  expect is_allowed_after(before, "sue", :supervisor, db => db.gates.put(id, retired))
  expect not is_allowed_after(before, "gus", :agent, db => db.gates.put(id, retired))
}

test "no open report is stranded at a retired gate" {
  retired = gate_of("ann", is_retired: true)
  expect not is_allowed("sue", :supervisor, db => db.gates.put("creek", retired))

  var before = sample_state()
  before.gates.put("creek", retired)
  expect not is_allowed_after(
    before,
    "ann",
    :landowner,
    db => db.reports.put(("creek", 3), report_by("ann")),
  )
}

test "a record is never changed or removed" {
  expect not is_allowed("sue", :supervisor, db => db.records.put(("creek", 1), record_by("sue")))
  expect not is_allowed("sue", :supervisor, db => db.records.remove(("creek", 1)))
}

test "a record comes straight after its gate's latest" {
  expect is_allowed("gus", :agent, db => db.records.put(("creek", 2), record_by("gus")))
  expect not is_allowed(
    "gus",
    :agent,
    db => db.records.put(("creek", each(0, 3)), record_by("gus")),
  )
  expect not is_allowed("gus", :agent, db => db.records.put(("new", 1), record_by("gus", "new")))
}

test "only staff record a chain, and only in their own name" {
  expect not is_allowed("ann", :landowner, db => db.records.put(("creek", 2), record_by("ann")))
  expect not is_allowed("gus", :agent, db => db.records.put(("creek", 2), record_by("hal")))
}

test "only a gate's landowner or the staff report trouble, and only in their own name" {
  expect is_allowed("ann", :landowner, db => db.reports.put(("creek", 3), report_by("ann")))
  expect is_allowed("gus", :agent, db => db.reports.put(("creek", 3), report_by("gus")))
  expect not is_allowed("bo", :landowner, db => db.reports.put(("creek", 3), report_by("bo")))
  expect not is_allowed("gus", :agent, db => db.reports.put(("creek", 3), report_by("ann")))
  expect not is_allowed(
    "ann",
    :landowner,
    db => db.reports.put(("creek", 3), report_by("ann", "gus")),
  )
}

test "only the staff answer a report, and nothing else about it changes" {
  expect is_allowed("gus", :agent, db => db.reports.put(("creek", 2), report_by("ann", "gus")))
  expect not is_allowed(
    "ann",
    :landowner,
    db => db.reports.put(("creek", 2), report_by("ann", "ann")),
  )
  expect not is_allowed("gus", :agent, db => db.reports.put(("creek", 2), report_by("ann", "hal")))
  expect not is_allowed("gus", :agent, db => db.reports.put(("creek", 2), report_by("gus", "gus")))
  expect not is_allowed("gus", :agent, db => db.reports.put(("creek", 1), report_by("ann", "gus")))
  expect not is_allowed("sue", :supervisor, db => db.reports.remove(("creek", 2)))
}

test "only a supervisor books a visit" {
  expect is_allowed("sue", :supervisor, db => db.visits.put("creek", visit_by("gus")))
  expect not is_allowed("gus", :agent, db => db.visits.put(each("creek", "new"), visit_by("gus")))
  expect is_allowed("gus", :agent, db => db.visits.remove("creek"))
  expect not is_allowed("ann", :landowner, db => db.visits.remove("creek"))
}

test "only a supervisor puts a gate off" {
  expect is_allowed("sue", :supervisor, db => db.deferrals.put("creek", deferral()))
  expect not is_allowed(
    "ann",
    each(Role.agent, Role.landowner),
    db => db.deferrals.put("creek", deferral()),
  )
}

test "only the staff, a new report or its day brings a gate back" {
  var before = sample_state()
  before.deferrals.insert("creek", deferral())
  before.deferrals.insert("ridge", Deferral { ..deferral(), until: time.date(Moment.epoch()) })
  expect is_allowed_after(before, "gus", :agent, db => db.deferrals.remove("creek"))
  expect is_allowed_after(before, "", :landowner, db => db.deferrals.remove("ridge"))
  expect not is_allowed_after(
    before,
    each("ann", ""),
    :landowner,
    db => db.deferrals.remove("creek"),
  )
  expect is_allowed_after(before, "ann", :landowner, db => {
    db.reports.put(("creek", 3), report_by("ann"))
    db.deferrals.remove("creek")
  })
}

test "a gate that's newly left open doesn't stay put off" {
  var before = State {}
  before.gates.insert("creek", gate_of("ann"))
  before.deferrals.insert("creek", deferral())
  open = blank_record("gus")
  shut = Record { ..open, chain: landowner_alone() }
  (earlier, later) = (each(none, some(copy shut), some(copy open)), each(copy shut, copy open))
  if earlier is some(record) {
    before.records.insert(("creek", 1), Private("creek", record))
  }

  is_brought_back = each(true, false)
  expect is_allowed_after(before, "gus", :agent, db => {
    db.records.put(("creek", db.records.size() + 1), Private("creek", later))
    if is_brought_back { db.deferrals.remove("creek") }
  }) == (is_brought_back or later == shut or earlier == open)
}

test "a gate that's newly reported doesn't stay put off" {
  var before = sample_state()
  before.deferrals.insert("creek", deferral())
  (number, report) = each((2, report_by("ann", answered_by: "gus")), (3, report_by("gus")))
  expect is_allowed_after(before, "gus", :agent, db => db.reports.put(("creek", number), report))
    == (number == 2)
}

test "a record or a report can't be filed under another gate" {
  stray = Private("ridge", Report { message: signed_by("gus") })
  expect not is_allowed("gus", :agent, db => db.reports.put(("creek", 3), stray))
  expect not is_allowed(
    "gus",
    :agent,
    db => db.records.put(("creek", 2), record_by("gus", "ridge")),
  )
}

test "a server doesn't start on records that it would pass over" {
  var db = sample_state()
  db.records.insert(("creek", 2), record_by("gus"))
  expect db.can_find_all_records()

  (number, gate_id) = each((0, "creek"), (4, "creek"), (3, "ridge"))
  db.records.insert(("creek", number), record_by("gus", gate_id))
  expect not db.can_find_all_records()
}

test "a gate and a chain only name companies that exist" {
  (id, exists) = each(("power", true), ("made-up", false))
  gate = Gate { name: "Creek", milepost: 1.5, companies: [id], directions: "" }
  expect is_allowed("gus", :agent, db => db.gates.put("creek", Private("ann", gate))) == exists

  record = Record { ..blank_record("gus"), chain: [padlock(:company(id), post_end, gate_end)] }
  expect is_allowed("gus", :agent, db => db.records.put(("creek", 2), Private("creek", record)))
    == exists
}

fn gate_listing(companies: List<Text>) -> Private<Gate> {
  Private("ann", Gate { name: "Creek", milepost: 1.5, companies, directions: "" })
}

fn record_of_power(author_id: Str) -> Private<Record> {
  Private("creek", Record {
    ..blank_record(author_id),
    chain: [padlock(:company("power"), post_end, gate_end)],
  })
}

test "a record takes no company off its gate, whoever saves it" {
  var before = sample_state()
  before.records.insert(("creek", 2), record_of_power("hal"))
  role = each(Role.agent, Role.supervisor)
  (keeps_padlock, is_listed) = (each(true, false), each(true, false))
  expect is_allowed_after(before, "gus", role, db => {
    db.records.put(
      ("creek", 3),
      if keeps_padlock { record_of_power("gus") } else { record_by("gus") },
    )
    if is_listed { db.gates.put("creek", gate_listing(["power"])) }
  }) == (keeps_padlock or is_listed)
}

test "only a supervisor takes a company off a recorded gate" {
  var before = sample_state()
  for id in ["creek", "never recorded"] { before.gates.put(id, gate_listing(["power"])) }
  expect is_allowed_after(before, "sue", :supervisor, db => db.gates.put("creek", gate_of("ann")))
  expect not is_allowed_after(before, "gus", :agent, db => db.gates.put("creek", gate_of("ann")))
  expect is_allowed_after(
    before,
    "gus",
    :agent,
    db => db.gates.put("never recorded", gate_of("ann")),
  )
}

test "a record says whose gate it was" {
  record = Private("creek", Record { ..blank_record("gus"), landowner_id: each("bo", "") })
  expect not is_allowed("gus", :agent, db => db.records.put(("creek", 2), record))
}

test "a gate that an earlier release retired with a report open holds nothing up" {
  var before = sample_state()
  before.gates.put("creek", gate_of("ann", is_retired: true))
  before.gates.put("ridge", gate_of("ann"))
  change = each("answer", "hand over", "put back", "record another", "retire another")
  expect is_allowed_after(before, "sue", :supervisor, db => match change {
    "answer" => db.reports.put(("creek", 2), report_by("ann", answered_by: "sue"))
    "hand over" => db.gates.put("creek", gate_of("bo", is_retired: true))
    "put back" => db.gates.put("creek", gate_of("ann"))
    "record another" => db.records.put(("ridge", 1), record_by("sue", "ridge"))
    else => db.gates.put("ridge", gate_of("ann", is_retired: true))
  })
}
