// These tests break each rule in `State.rules` on purpose. The mutations never do, so nothing else
// would notice if a rule were weakened or removed.

fn gate_of(landowner_id: Str) -> Private<Gate> {
  Private(landowner_id, Gate { name: "Creek", milepost: 1.5, companies: [], directions: "" })
}

// Ann has one gate.
fn sample_state() -> State {
  var sample = State {}
  sample.companies.insert("power", Company { name: "Power", paint: :blue })
  sample.gates.insert("creek", gate_of("ann"))
  sample
}

fn is_allowed(user_id: Str, role: Role, make_edit: fn(edit State)) -> Bool {
  before = sample_state()
  var after = copy before, tx = saved_state.fake_tx(user_id, Moment.epoch(), role.rank())
  make_edit(edit after)
  saved_state.run_rules(before, after, edit tx)
  tx.broken_rule is none
}

test "only staff can set someone else's name" {
  expect is_allowed("ann", :landowner, db => db.names.put("ann", "Ann"))
  expect not is_allowed("bo", :landowner, db => db.names.put("ann", "Ann"))
  expect is_allowed("gus", :agent, db => db.names.put("ann", "Ann"))
}

test "only a supervisor changes a company, and nobody deletes one" {
  (id, crew) = (each("power", "new"), Company { name: "Crew", paint: :teal })
  expect is_allowed("sue", :supervisor, db => db.companies.put(id, crew))
  expect not is_allowed("gus", each(Role.agent, Role.landowner), db => db.companies.put(id, crew))
  expect not is_allowed("sue", :supervisor, db => db.companies.remove("power"))
}

test "only staff change a gate, and nobody deletes one" {
  id = each("creek", "new")
  expect is_allowed("gus", :agent, db => db.gates.put(id, gate_of("bo")))
  expect not is_allowed(each("ann", "bo"), :landowner, db => db.gates.put(id, gate_of("bo")))
  expect not is_allowed("sue", :supervisor, db => db.gates.remove("creek"))
}
