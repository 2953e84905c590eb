// Plays generated steps on the real server and on a plain model of NOTES.md, and compares what each
// person is shown after every one. The proofs are about one call, and this is about their
// sequences.
import calls { Edit, Seen }
import time
import server/scenarios { TestClient, kill, start, wait }
import ../share/chain { Owner, Padlock }
import ../share/chains { gate_end, in_pieces, landowner_alone, padlock, post_end, row_of_both }
import ../share/reasons { Reason }
import ../share/supplies { Supplies }
import ./deferrals { KnownTrouble }
import ./gate_file
import ./gates { Details }
import ./helpers { add_company, add_gate, bring_gate_back, edit_gate, invited, signed_in }
import ./main { play }
import ./records
import ./register
import ./reports
import ./visits

type Place = creek | ridge
type Farmer = ann | bo
type Editor = agent | supervisor
type Hanging = in_a_row | farmer_alone | power_bypassed | side_by_side | in_pieces | with_stranger

table Delay   | days: Int {
  none_at_all | 0
  shortest    | 1
  longest     | 180
  too_long    | 181
}

type Action =
  | record(Hanging)
  | record_late(Hanging)
  | list_power(Bool, Editor)
  | hand_to(Farmer?)
  | retire(Bool)
  | report(Farmer)
  | answer
  | book
  | open_form
  | put_off(Delay)
  | put_off_from_form
  | bring_back
  | restart
  | let_a_day_pass
  | let_days_pass

data Step { place: Place, action: Action }
type Steps = List<Step> where it.size <= 24

data ModelGate {
  farmer: Farmer?,
  is_power_listed: Bool = true,
  is_retired: Bool = false,
  records: List<Hanging> = [],
  days_unseen: Int = 0,
  reports: Int = 0,
  answers: Int = 0,
  is_booked: Bool = false,
  days_put_off: Int = 0,                 // how many are left
  form: KnownTrouble = KnownTrouble {},  // what it showed when it was last opened
}

fn chain_of(hanging: Hanging, power: Owner) -> List<Padlock> {
  match hanging {
    :in_a_row => row_of_both(power)
    :farmer_alone => landowner_alone()
    :power_bypassed => [padlock(:landowner, post_end, gate_end), padlock(power, post_end, 1)]
    :side_by_side => [padlock(:landowner, post_end, gate_end), padlock(power, post_end, gate_end)]
    :in_pieces => in_pieces(power)
    :with_stranger => [
      padlock(:landowner, post_end, 1),
      padlock(power, 1, 2),
      padlock(:unknown, 2, gate_end),
    ]
  }
}

fn ModelGate.has_power_padlock(self) -> Bool {
  @records.last() is some(hanging) and hanging is not :farmer_alone
}

// These are worked out by hand, so that the model shares no search with the server.
fn ModelGate.locked_out(self) -> List<Text> {
  farmer: Text = @farmer?.name else "Landowner"
  match @records.last() {
    some(:farmer_alone) if @is_power_listed => ["Power"]
    some(:power_bypassed) => ["Power"]
    some(:side_by_side) => [farmer, "Power"]
    else => []
  }
}

// Whose keys and new padlocks its plan takes, and how many spare links.
fn ModelGate.supplies(self) -> (List<Text>, List<Text>, Int)? {
  farmer: Text = @farmer?.name else "Landowner"
  match try @records.last() {
    :farmer_alone if @is_power_listed => some(([farmer], ["Power"], 1))
    :power_bypassed => some(([farmer], [], 0))
    :side_by_side => some(([farmer, "Power"], [], 1))
    :in_pieces => some((["Power"], [], 0))
    else => none
  }
}

fn ModelGate.reasons(self) -> List<Reason> {
  var found = List<Reason>()
  if @is_retired { return found }
  if not @locked_out().is_empty() { found.push(:locked_out) }
  if @records.last() is some(:in_pieces) { found.push(:standing_open) }
  if @reports > @answers { found.push(:reported) }
  if @records.last() is some(:with_stranger) { found.push(:unknown_padlock) }
  if @records.is_empty() {
    found.push(:never_recorded)
  } else if @days_unseen >= 365 {
    found.push(:overdue)
  }

  found
}

fn ModelGate.is_on_list(self) -> Bool { not @reasons().is_empty() and @days_put_off == 0 }

fn ModelGate.trouble(self) -> KnownTrouble {
  KnownTrouble {
    reports: List.filled_by(@reports - @answers, i => @answers + i + 1),
    stands_open: @records.last() is some(:in_pieces),
  }
}

fn ModelGate.has_news(self) -> Bool {
  (@reports > @answers and @form.reports.last() != @reports)
    or (@records.last() is some(:in_pieces) and not @form.stands_open)
}

data World { gate_ids: List<Text>, farmer_ids: List<Text>, agent_id: Text, power_id: Text }

// Sessions end while the days pass, so these are made afresh then.
data Clients { supervisor: TestClient, agent: TestClient, farmers: List<TestClient> }

fn sign_in_all() -> Clients {
  Clients {
    supervisor: signed_in("admin"),
    agent: signed_in("gus"),
    farmers: Farmer.all.map(it => signed_in(it.name)),
  }
}

fn take_step(world: World, edit clients: Clients, edit model: List<ModelGate>, step: Step) {
  id = world.gate_ids[Int(step.place)]
  edit gate = model[Int(step.place)]
  power = Owner.company(world.power_id)
  match step.action {
    :record(hanging) => {
      saving = Server.records.save(id, gate.records.size, chain_of(hanging, power), "")
      expect clients.agent.post_call(saving).status() == if gate.is_retired { 400 } else { 200 }
      if not gate.is_retired {
        if hanging is :in_pieces and gate.records.last() != some(:in_pieces) {
          gate.days_put_off = 0
        }

        gate.records.push(hanging)
        gate.days_unseen = 0
        if gate.has_power_padlock() { gate.is_power_listed = true }
      }
    }
    :record_late(hanging) => {
      saving = Server.records.save(id, gate.records.size - 1, chain_of(hanging, power), "")
      expect clients.agent.post_call(saving).status() == 400
    }
    :list_power(is_listed, by) => {
      editor = if by is :supervisor { clients.supervisor } else { clients.agent }
      saved = editor.send(Server.gates.details(id))
      changed = Details { ..saved, companies: if is_listed { [copy world.power_id] } else { [] } }
      status = editor.post_call(Server.gates.update(id, Edit.of(saved, changed))).status()
      must_stay = gate.has_power_padlock()
        or (gate.is_power_listed and not gate.records.is_empty() and by is :agent)
      expect status == if must_stay and not is_listed { 400 } else { 200 }
      if status == 200 { gate.is_power_listed = is_listed }
    }
    :hand_to(farmer) => {
      edit_gate(clients.agent, id, it => {
        it.landowner_id = farmer.map(to => copy world.farmer_ids[Int(to)])
      })

      gate.farmer = farmer
    }
    :retire(is_retired) => {
      status = clients.supervisor.post_call(Server.gates.set_retired(id, is_retired)).status()
      expect status == if is_retired and gate.reports > gate.answers { 400 } else { 200 }
      if status == 200 { gate.is_retired = is_retired }
    }
    :report(farmer) => {
      status = clients.farmers[Int(farmer)].post_call(Server.reports.add(id, "Stuck")).status()
      is_full = gate.reports - gate.answers == 10
      expect status
        == if gate.farmer != farmer { 404 } else if gate.is_retired or is_full { 400 } else { 200 }
      if status == 200 {
        gate.reports += 1
        gate.days_put_off = 0
      }
    }
    :answer => {
      status =
        clients.agent.post_call(Server.reports.answer(id, gate.answers + 1, "Oiled")).status()
      expect status == if gate.answers < gate.reports { 200 } else { 404 }
      if status == 200 { gate.answers += 1 }
    }
    :book => {
      seen = Seen.of(clients.supervisor.send(Server.gate_file.show(id)).booking)
      due = time.Date.parse("2099-01-01") else never
      status =
        clients.supervisor.post_call(Server.visits.book(id, seen, world.agent_id, due)).status()
      expect status == if gate.is_on_list() { 200 } else { 400 }
      if status == 200 { gate.is_booked = true }
    }
    :open_form => gate.form = gate.trouble()
    :put_off(_) | :put_off_from_form => {
      if step.action is :put_off(_) { gate.form = gate.trouble() }
      delay = if step.action is :put_off(chosen) { chosen } else { Delay.longest }
      seen = Seen.of(clients.supervisor.send(Server.gate_file.show(id)).booking)
      until = time.date(Clock.now() + 24h * delay.days)
      status = clients.supervisor.post_call(
        Server.deferrals.put_off(id, seen, gate.form, until, "Flood")
      ).status()
      is_allowed = gate.is_on_list()
        and gate.locked_out().is_empty()
        and not gate.has_news()
        and delay is :shortest | :longest
      expect status == if is_allowed { 200 } else { 400 }
      if is_allowed {
        gate.days_put_off = delay.days
        gate.is_booked = false
      }
    }
    :bring_back => {
      bring_gate_back(clients.supervisor, id)
      gate.days_put_off = 0
    }
    :restart => {
      kill()
      start([])
    }
    :let_a_day_pass | :let_days_pass => {
      days = if step.action is :let_a_day_pass { 1 } else { 200 }
      wait(24h * days)
      clients = sign_in_all()
      for edit it in model {
        it.days_unseen += days
        it.days_put_off = max(0, it.days_put_off - days)
      }
    }
  }

  for edit it in model {
    if it.reasons().is_empty() { it.is_booked = false }
    if it.reasons().is_empty() or not it.locked_out().is_empty() { it.days_put_off = 0 }
  }
}

fn in_brief(it: Supplies) -> (List<Text>, List<Text>, Int) {
  (it.keys.map(party => party.name), it.new_padlocks.map(party => party.name), it.spare_links)
}

fn expect_agreement(world: World, clients: Clients, model: [ModelGate]) {
  // Creek comes first along the line.
  needing = [0, 1].filter(i => model[i].is_on_list()).sorted_by(i => Int(model[i].reasons()[0]))
  expect clients.supervisor.send(Server.visits.list())
      .map(stop => (copy stop.gate.id, copy stop.gate.reasons, copy stop.gate.locked_out))
    == needing.map(i => (copy world.gate_ids[i], model[i].reasons(), model[i].locked_out()))
  expect clients.supervisor.send(Server.visits.list()).map(stop => stop.supplies.map(in_brief))
    == needing.map(i => model[i].supplies())
  expect clients.agent.send(Server.visits.list()).map(stop => stop.gate.id)
    == needing.filter(i => model[i].is_booked).map(i => world.gate_ids[i])

  for farmer in Farmer.all {
    expect clients.farmers[Int(farmer)].send(Server.register.list())
        .map(it => (copy it.id, it.is_put_off))
      == [0, 1]
        .filter(i => model[i].farmer == farmer)
        .map(i => (copy world.gate_ids[i], model[i].days_put_off > 0))
  }

  for i, gate in model {
    file = clients.supervisor.send(Server.gate_file.show(world.gate_ids[i]))
    expect file.latest?.chain
      == gate.records.last().map(it => chain_of(it, :company(world.power_id)))
    expect (file.latest?.number else 0) == gate.records.size
    expect (file.booking is not none) == gate.is_booked
    expect file.put_off?.until
      == if gate.days_put_off > 0 {
        some(time.date(Clock.now() + 24h * gate.days_put_off))
      } else {
        none
      }

    expect file.companies == if gate.is_power_listed { [copy world.power_id] } else { [] }
  }
}

fn play_steps(steps: [Step]) {
  play(() => {
    (farmer_ids, agent_id) = (Farmer.all.map(it => invited(it.name).1), invited("gus", :agent).1)
    var clients = sign_in_all()
    var model: List<ModelGate> = [ModelGate { farmer: :ann }, ModelGate { farmer: :bo }]
    power_id = add_company(clients.supervisor, "Power")
    gate_ids: List<Text> = [
      add_gate(clients.agent, "Creek", 1, farmer_ids[0], [copy power_id]),
      add_gate(clients.agent, "Ridge", 2, farmer_ids[1], [copy power_id]),
    ]

    world = World { gate_ids, farmer_ids, agent_id, power_id }
    for step in steps {
      take_step(world, edit clients, edit model, step)
      expect_agreement(world, clients, model)
    }
  })
}

test "the server agrees with a plain model" (steps: Steps) with scenarios {
  set_time_limit(2m)
  play_steps(steps)
}

// Generated steps seldom go this deep at one gate.
test "it agrees while each kind of fault is booked for and put right" with scenarios {
  set_time_limit(2m)
  actions: List<Action> = [
    :list_power(false, :agent), :list_power(true, :agent),
    :book, :record(:farmer_alone), :list_power(false, :agent), :list_power(false, :supervisor),
    :record(:in_a_row), :list_power(false, :supervisor),
    :record(:farmer_alone), :book, :list_power(false, :supervisor),
    :list_power(true, :agent), :book, :retire(true), :retire(false),
    :book, :record_late(:in_a_row), :record(:side_by_side), :hand_to(none), :restart,
    :record(:in_a_row),
    :hand_to(some(:bo)), :report(:ann), :report(:bo), :book, :retire(true), :retire(false), :answer,
    :let_days_pass, :book, :let_days_pass, :book, :record(:with_stranger), :record(:in_pieces),
    :record(:in_a_row),
  ]

  play_steps(actions.map(action => Step { place: :creek, action }))
}

test "it agrees while a gate is put off, and comes back in each way" with scenarios {
  set_time_limit(2m)
  actions: List<Action> = [
    :book, :put_off(:none_at_all), :put_off(:too_long), :put_off(:shortest), :book, :let_a_day_pass,
    :put_off(:longest), :put_off(:shortest), :let_a_day_pass, :hand_to(some(:bo)), :restart,
    :retire(false),
    :list_power(false, :agent), :record(:in_pieces),
    :put_off(:longest), :record(:in_pieces), :record_late(:in_a_row), :report(:ann), :report(:bo),
    :put_off(:longest), :record(:farmer_alone), :put_off(:longest), :list_power(false, :supervisor),
    :put_off(:longest), :list_power(true, :agent), :list_power(false, :supervisor),
    :put_off(:longest), :answer, :record(:with_stranger),
    :put_off(:longest), :record(:in_pieces), :record(:with_stranger),
    :put_off(:longest), :retire(true), :retire(false),
    :put_off(:longest), :bring_back, :book,
    :put_off(:longest), :record(:in_a_row), :let_days_pass, :let_days_pass,
    :put_off(:longest), :let_days_pass,
  ]

  play_steps(actions.map(action => Step { place: :creek, action }))
}

test "it agrees while trouble comes and goes behind the form that puts a gate off" with scenarios {
  set_time_limit(2m)
  actions: List<Action> = [
    :book, :open_form, :report(:ann), :put_off_from_form,
    :open_form, :answer, :report(:ann), :put_off_from_form,
    :open_form, :record(:in_pieces), :put_off_from_form,
    :open_form, :record(:in_pieces), :report(:ann), :answer, :answer, :put_off_from_form,
    :bring_back, :record(:with_stranger), :put_off_from_form,
  ]

  play_steps(actions.map(action => Step { place: :creek, action }))
}
