// Plays generated steps on the real server and on a plain model of NOTES.md, and compares what each
// person is shown after every one. The proofs are about one call, and this is about their
// sequences.
import calls { Edit, Seen }
import time
import server/scenarios { TestClient, kill, start, wait }
import ../share/chain { Owner, Padlock }
import ../share/chains { gate_end, in_pieces, landowner_alone, padlock, post_end, row_of_both }
import ../share/reasons { Reason }
import ../share/supplies { Supplies }
import ./bookings { Booking }
import ./deferrals { KnownTrouble }
import ./gate_file
import ./gates { Details }
import ./helpers { add_company, add_gate, bring_gate_back, day, edit_gate, invited, signed_in }
import ./main { play }
import ./records
import ./register
import ./reports
import ./visits

type Place = creek | ridge
type Farmer = ann | bo
type Editor = agent | supervisor
type Hanging = in_a_row | farmer_alone | power_bypassed | side_by_side | in_pieces | with_stranger

table Delay   | days: Int {
  none_at_all | 0
  shortest    | 1
  longest     | 180
  too_long    | 181
}

type Action =
  | record(Hanging)
  | record_late(Hanging)
  | list_power(Bool, Editor)
  | hand_to(Farmer?)
  | retire(Bool)
  | report(Farmer)
  | answer
  | book
  | open_form
  | put_off(Delay)
  | put_off_from_form
  | bring_back
  | restart
  | let_a_day_pass
  | let_days_pass

data Step { place: Place, action: Action }
type Steps = List<Step> where it.size <= 24

table Action.days(self) -> Int {
  :let_a_day_pass => 1
  :let_days_pass  => 200
  else            => 0
}

// ## The model
// Nothing here calls the server.

table Reply | status: Int {
  accepted  | 200
  refused   | 400
  not_found | 404
}

data ModelGate {
  farmer: Farmer?,
  is_power_listed: Bool = true,
  is_retired: Bool = false,
  records: List<Hanging> = [],
  days_unseen: Int = 0,
  reports: Int = 0,
  answers: Int = 0,
  is_booked: Bool = false,
  days_put_off: Int = 0,                 // how many are left
  form: KnownTrouble = KnownTrouble {},  // what it showed when it was last opened
}

fn ModelGate.has_power_padlock(self) -> Bool {
  @records.last() is some(hanging) and hanging is not :farmer_alone
}

// These are worked out by hand, so that the model shares no search with the server.
fn ModelGate.locked_out(self) -> List<Text> {
  farmer: Text = @farmer?.name else "Landowner"
  match @records.last() {
    some(:farmer_alone) if @is_power_listed => ["Power"]
    some(:power_bypassed) => ["Power"]
    some(:side_by_side) => [farmer, "Power"]
    else => []
  }
}

// Whose keys and new padlocks its plan takes, and how many spare links.
fn ModelGate.supplies(self) -> (List<Text>, List<Text>, Int)? {
  farmer: Text = @farmer?.name else "Landowner"
  match try @records.last() {
    :farmer_alone if @is_power_listed => some(([farmer], ["Power"], 1))
    :power_bypassed => some(([farmer], [], 0))
    :side_by_side => some(([farmer, "Power"], [], 1))
    :in_pieces => some((["Power"], [], 0))
    else => none
  }
}

fn ModelGate.reasons(self) -> List<Reason> {
  var found = List<Reason>()
  if @is_retired { return found }
  if not @locked_out().is_empty() { found.push(:locked_out) }
  if @records.last() is some(:in_pieces) { found.push(:standing_open) }
  if @reports > @answers { found.push(:reported) }
  if @records.last() is some(:with_stranger) { found.push(:unknown_padlock) }
  if @records.is_empty() {
    found.push(:never_recorded)
  } else if @days_unseen >= 365 {
    found.push(:overdue)
  }

  found
}

fn ModelGate.is_on_list(self) -> Bool { not @reasons().is_empty() and @days_put_off == 0 }

fn ModelGate.trouble(self) -> KnownTrouble {
  KnownTrouble {
    reports: List.filled_by(@reports - @answers, i => @answers + i + 1),
    stands_open: @records.last() is some(:in_pieces),
  }
}

fn ModelGate.has_news(self) -> Bool {
  (@reports > @answers and @form.reports.last() != @reports)
    or (@records.last() is some(:in_pieces) and not @form.stands_open)
}

fn ModelGate.apply(edit self, action: Action) -> Reply {
  match action {
    :record(hanging) => return @record(hanging)
    :record_late(_) => return :refused
    :list_power(is_listed, by) => return @list_power(is_listed, by)
    :hand_to(farmer) => @farmer = farmer
    :retire(is_retired) => {
      if is_retired and @reports > @answers { return :refused }
      @is_retired = is_retired
    }
    :report(farmer) => return @report(farmer)
    :answer => {
      if @answers == @reports { return :not_found }
      @answers += 1
    }
    :book => {
      if not @is_on_list() { return :refused }
      @is_booked = true
    }
    :open_form => @form = @trouble()
    :put_off(delay) => {
      @form = @trouble()
      return @put_off(delay)
    }
    :put_off_from_form => return @put_off(:longest)
    :bring_back => @days_put_off = 0
    :restart | :let_a_day_pass | :let_days_pass => {}
  }

  :accepted
}

fn ModelGate.record(edit self, hanging: Hanging) -> Reply {
  if @is_retired { return :refused }
  if hanging is :in_pieces and @records.last() != some(:in_pieces) { @days_put_off = 0 }
  @records.push(hanging)
  @days_unseen = 0
  if @has_power_padlock() { @is_power_listed = true }
  :accepted
}

fn ModelGate.list_power(edit self, is_listed: Bool, by: Editor) -> Reply {
  must_stay =
    @has_power_padlock() or (@is_power_listed and not @records.is_empty() and by is :agent)
  if must_stay and not is_listed { return :refused }
  @is_power_listed = is_listed
  :accepted
}

fn ModelGate.report(edit self, farmer: Farmer) -> Reply {
  if @farmer != farmer { return :not_found }
  if @is_retired or @reports - @answers == 10 { return :refused }
  @reports += 1
  @days_put_off = 0
  :accepted
}

fn ModelGate.put_off(edit self, delay: Delay) -> Reply {
  if not @is_on_list() or not @locked_out().is_empty() or @has_news() { return :refused }
  if delay is :none_at_all | :too_long { return :refused }
  @days_put_off = delay.days
  @is_booked = false
  :accepted
}

// Every gate does this after every step, whichever gate that was at.
fn ModelGate.catch_up(edit self, days: Int) {
  @days_unseen += days
  @days_put_off = max(0, @days_put_off - days)
  if @reasons().is_empty() { @is_booked = false }
  if @reasons().is_empty() or not @locked_out().is_empty() { @days_put_off = 0 }
}

// ## The real server

data World { gate_ids: List<Text>, farmer_ids: List<Text>, agent_id: Text, power_id: Text }

// Sessions end while the days pass, so these are made afresh then.
data Clients { supervisor: TestClient, agent: TestClient, farmers: List<TestClient> }

fn sign_in_all() -> Clients {
  Clients {
    supervisor: signed_in("admin"),
    agent: signed_in("gus"),
    farmers: Farmer.all.map(it => signed_in(it.name)),
  }
}

fn chain_of(hanging: Hanging, power: Owner) -> List<Padlock> {
  match hanging {
    :in_a_row => row_of_both(power)
    :farmer_alone => landowner_alone()
    :power_bypassed => [padlock(:landowner, post_end, gate_end), padlock(power, post_end, 1)]
    :side_by_side => [padlock(:landowner, post_end, gate_end), padlock(power, post_end, gate_end)]
    :in_pieces => in_pieces(power)
    :with_stranger => [
      padlock(:landowner, post_end, 1),
      padlock(power, 1, 2),
      padlock(:unknown, 2, gate_end),
    ]
  }
}

// Takes the step on the server, and returns the status of its reply. A step that should never be
// refused fails the test if it is. `known` is the gate as the model had it before the step.
fn send(world: World, edit clients: Clients, step: Step, known: ModelGate) -> Int {
  id = world.gate_ids[Int(step.place)]
  (supervisor, agent) = (copy clients.supervisor, copy clients.agent)
  match step.action {
    :record(hanging) | :record_late(hanging) => {
      follows = known.records.size - Int(step.action is :record_late(_))
      chain = chain_of(hanging, :company(world.power_id))
      return agent.post_call(Server.records.save(id, follows, chain, "")).status()
    }
    :list_power(is_listed, by) => {
      editor = if by is :supervisor { supervisor } else { agent }
      saved = editor.send(Server.gates.details(id))
      changed = Details { ..saved, companies: if is_listed { [copy world.power_id] } else { [] } }
      return editor.post_call(Server.gates.update(id, Edit.of(saved, changed))).status()
    }
    :hand_to(farmer) => edit_gate(agent, id, it => {
      it.landowner_id = farmer.map(to => copy world.farmer_ids[Int(to)])
    })
    :retire(is_retired) =>
      return supervisor.post_call(Server.gates.set_retired(id, is_retired)).status()
    :report(farmer) =>
      return clients.farmers[Int(farmer)].post_call(Server.reports.add(id, "Stuck")).status()
    :answer =>
      return agent.post_call(Server.reports.answer(id, known.answers + 1, "Oiled")).status()
    :book => {
      booking =
        Server.visits.book(id, seen_booking(supervisor, id), world.agent_id, day("2099-01-01"))
      return supervisor.post_call(booking).status()
    }
    :open_form => {}
    :put_off(delay) => return send_put_off(supervisor, id, known.trouble(), delay)
    :put_off_from_form => return send_put_off(supervisor, id, known.form, :longest)
    :bring_back => bring_gate_back(supervisor, id)
    :restart => {
      kill()
      start([])
    }
    :let_a_day_pass | :let_days_pass => {
      wait(24h * step.action.days())
      clients = sign_in_all()
    }
  }

  Reply.accepted.status
}

fn send_put_off(supervisor: TestClient, id: Str, shown: KnownTrouble, delay: Delay) -> Int {
  (seen, until) = (seen_booking(supervisor, id), time.date(Clock.now() + 24h * delay.days))
  supervisor.post_call(Server.deferrals.put_off(id, seen, shown, until, "Flood")).status()
}

fn seen_booking(supervisor: TestClient, id: Str) -> Seen<Booking?> {
  Seen.of(supervisor.send(Server.gate_file.show(id)).booking)
}

// ## Comparing the two

fn take_step(world: World, edit clients: Clients, edit model: List<ModelGate>, step: Step) {
  status = send(world, edit clients, step, model[Int(step.place)])
  expected = model[Int(step.place)].apply(step.action)
  expect status == expected.status
  for edit gate in model { gate.catch_up(step.action.days()) }
}

fn in_brief(it: Supplies) -> (List<Text>, List<Text>, Int) {
  (it.keys.map(party => party.name), it.new_padlocks.map(party => party.name), it.spare_links)
}

fn expect_agreement(world: World, clients: Clients, model: [ModelGate]) {
  // Creek comes first along the line.
  needing = [0, 1].filter(i => model[i].is_on_list()).sorted_by(i => Int(model[i].reasons()[0]))
  expect clients.supervisor.send(Server.visits.list())
      .map(stop => (copy stop.gate.id, copy stop.gate.reasons, copy stop.gate.locked_out))
    == needing.map(i => (copy world.gate_ids[i], model[i].reasons(), model[i].locked_out()))
  expect clients.supervisor.send(Server.visits.list()).map(stop => stop.supplies.map(in_brief))
    == needing.map(i => model[i].supplies())
  expect clients.agent.send(Server.visits.list()).map(stop => stop.gate.id)
    == needing.filter(i => model[i].is_booked).map(i => world.gate_ids[i])

  for farmer in Farmer.all {
    expect clients.farmers[Int(farmer)].send(Server.register.list())
        .map(it => (copy it.id, it.is_put_off))
      == [0, 1]
        .filter(i => model[i].farmer == farmer)
        .map(i => (copy world.gate_ids[i], model[i].days_put_off > 0))
  }

  for i, gate in model {
    file = clients.supervisor.send(Server.gate_file.show(world.gate_ids[i]))
    expect file.latest?.chain
      == gate.records.last().map(it => chain_of(it, :company(world.power_id)))
    expect (file.latest?.number else 0) == gate.records.size
    expect (file.booking is not none) == gate.is_booked
    expect file.put_off?.until
      == if gate.days_put_off > 0 {
        some(time.date(Clock.now() + 24h * gate.days_put_off))
      } else {
        none
      }

    expect file.companies == if gate.is_power_listed { [copy world.power_id] } else { [] }
  }
}

fn play_steps(steps: [Step]) {
  play(() => {
    (farmer_ids, agent_id) = (Farmer.all.map(it => invited(it.name).1), invited("gus", :agent).1)
    var clients = sign_in_all()
    var model: List<ModelGate> = [ModelGate { farmer: :ann }, ModelGate { farmer: :bo }]
    power_id = add_company(clients.supervisor, "Power")
    gate_ids: List<Text> = [
      add_gate(clients.agent, "Creek", 1, farmer_ids[0], [copy power_id]),
      add_gate(clients.agent, "Ridge", 2, farmer_ids[1], [copy power_id]),
    ]

    world = World { gate_ids, farmer_ids, agent_id, power_id }
    for step in steps {
      take_step(world, edit clients, edit model, step)
      expect_agreement(world, clients, model)
    }
  })
}

test "the server agrees with a plain model" (steps: Steps) with scenarios {
  set_time_limit(2m)
  play_steps(steps)
}

// Generated steps seldom go this deep at one gate.
test "it agrees while each kind of fault is booked for and put right" with scenarios {
  set_time_limit(2m)
  actions: List<Action> = [
    :list_power(false, :agent), :list_power(true, :agent),
    :book, :record(:farmer_alone), :list_power(false, :agent), :list_power(false, :supervisor),
    :record(:in_a_row), :list_power(false, :supervisor),
    :record(:farmer_alone), :book, :list_power(false, :supervisor),
    :list_power(true, :agent), :book, :retire(true), :retire(false),
    :book, :record_late(:in_a_row), :record(:side_by_side), :hand_to(none), :restart,
    :record(:in_a_row),
    :hand_to(some(:bo)), :report(:ann), :report(:bo), :book, :retire(true), :retire(false), :answer,
    :let_days_pass, :book, :let_days_pass, :book, :record(:with_stranger), :record(:in_pieces),
    :record(:in_a_row),
  ]

  play_steps(actions.map(action => Step { place: :creek, action }))
}

test "it agrees while a gate is put off, and comes back in each way" with scenarios {
  set_time_limit(2m)
  actions: List<Action> = [
    :book, :put_off(:none_at_all), :put_off(:too_long), :put_off(:shortest), :book, :let_a_day_pass,
    :put_off(:longest), :put_off(:shortest), :let_a_day_pass, :hand_to(some(:bo)), :restart,
    :retire(false),
    :list_power(false, :agent), :record(:in_pieces),
    :put_off(:longest), :record(:in_pieces), :record_late(:in_a_row), :report(:ann), :report(:bo),
    :put_off(:longest), :record(:farmer_alone), :put_off(:longest), :list_power(false, :supervisor),
    :put_off(:longest), :list_power(true, :agent), :list_power(false, :supervisor),
    :put_off(:longest), :answer, :record(:with_stranger),
    :put_off(:longest), :record(:in_pieces), :record(:with_stranger),
    :put_off(:longest), :retire(true), :retire(false),
    :put_off(:longest), :bring_back, :book,
    :put_off(:longest), :record(:in_a_row), :let_days_pass, :let_days_pass,
    :put_off(:longest), :let_days_pass,
  ]

  play_steps(actions.map(action => Step { place: :creek, action }))
}

test "it agrees while trouble comes and goes behind the form that puts a gate off" with scenarios {
  set_time_limit(2m)
  actions: List<Action> = [
    :book, :open_form, :report(:ann), :put_off_from_form,
    :open_form, :answer, :report(:ann), :put_off_from_form,
    :open_form, :record(:in_pieces), :put_off_from_form,
    :open_form, :record(:in_pieces), :report(:ann), :answer, :answer, :put_off_from_form,
    :bring_back, :record(:with_stranger), :put_off_from_form,
  ]

  play_steps(actions.map(action => Step { place: :creek, action }))
}
