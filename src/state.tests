// These tests break each rule in `State.rules` on purpose. The mutations never do, so nothing else
// would notice if a rule were weakened or removed.

fn gate_of(landowner_id: Str) -> Private<Gate> {
  Private(landowner_id, Gate { name: "Creek", milepost: 1.5, companies: [], directions: "" })
}

fn record_by(author_id: Str, gate_id: Str = "creek") -> Private<Record> {
  Private(gate_id, Record { chain: [], companies: [], note: "", author_id, at: Moment.epoch() })
}

// Ann has one gate, which Hal has recorded once.
fn sample_state() -> State {
  var sample = State {}
  sample.companies.insert("power", Company { name: "Power", paint: :blue })
  sample.gates.insert("creek", gate_of("ann"))
  sample.records.insert(("creek", 1), record_by("hal"))
  sample
}

fn is_allowed(user_id: Str, role: Role, make_edit: fn(edit State)) -> Bool {
  before = sample_state()
  var after = copy before, tx = saved_state.fake_tx(user_id, Moment.epoch(), role.rank())
  make_edit(edit after)
  saved_state.run_rules(before, after, edit tx)
  tx.broken_rule is none
}

test "only staff can set someone else's name" {
  expect is_allowed("ann", :landowner, db => db.names.put("ann", "Ann"))
  expect not is_allowed("bo", :landowner, db => db.names.put("ann", "Ann"))
  expect is_allowed("gus", :agent, db => db.names.put("ann", "Ann"))
}

test "only a supervisor changes a company, and nobody deletes one" {
  (id, crew) = (each("power", "new"), Company { name: "Crew", paint: :teal })
  expect is_allowed("sue", :supervisor, db => db.companies.put(id, crew))
  expect not is_allowed("gus", each(Role.agent, Role.landowner), db => db.companies.put(id, crew))
  expect not is_allowed("sue", :supervisor, db => db.companies.remove("power"))
}

test "only staff change a gate, and nobody deletes one" {
  id = each("creek", "new")
  expect is_allowed("gus", :agent, db => db.gates.put(id, gate_of("bo")))
  expect not is_allowed(each("ann", "bo"), :landowner, db => db.gates.put(id, gate_of("bo")))
  expect not is_allowed("sue", :supervisor, db => db.gates.remove("creek"))
}

test "a record is never changed or removed" {
  expect not is_allowed("sue", :supervisor, db => db.records.put(("creek", 1), record_by("sue")))
  expect not is_allowed("sue", :supervisor, db => db.records.remove(("creek", 1)))
}

test "a record comes straight after its gate's latest" {
  expect is_allowed("gus", :agent, db => db.records.put(("creek", 2), record_by("gus")))
  expect not is_allowed(
    "gus",
    :agent,
    db => db.records.put(("creek", each(0, 3)), record_by("gus")),
  )
  expect not is_allowed("gus", :agent, db => db.records.put(("new", 1), record_by("gus", "new")))
}

test "only staff record a chain, and only in their own name" {
  expect not is_allowed("ann", :landowner, db => db.records.put(("creek", 2), record_by("ann")))
  expect not is_allowed("gus", :agent, db => db.records.put(("creek", 2), record_by("hal")))
}
