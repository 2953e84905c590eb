import tasks
import test_tabs { css, role }
import server/scenarios { wait }
import ../share/chains { landowner_alone }
import ./helpers {
  add_company, add_gate, book_visit, edit_gate, id_of, invited, names_on_list, record_chain,
  signed_in,
}
import ./main { play }
import ./people
import ./reports
import ./register
import ./gate_file
import ./setups { farms, valley, whole_list }

test "an agent registers a gate, and is told of a mistake" with scenarios, test_tabs {
  play(() => {
    ((gus, _), (ann, ann_id)) = (invited("gus", :agent), invited("ann"))
    power = add_company(signed_in("admin"), "Valley Power")
    tab = gus.open_tab("/")
    tab.click("Register a gate")
    tab.type("Name", "Creek")
    tab.type("Milepost", "-3")
    tab.type("Landowner", "an")
    tab.click(role(:option, "ann (ann@example.com)"))
    tab.click("Valley Power")
    tab.click("Register")
    expect tab.is_visible("Enter a milepost from 0 to 9999.99.")

    tab.type("Milepost", "12.4")
    tab.click("Register")
    expect tab.texts(css("hgroup p")) == ["Mile 12.40 · ann"]
    id = ann.send(Server.register.list())[0].id
    expect gus.send(Server.gates.details(id))
      == Details { name: "Creek", milepost: 12.4, landowner_id: ann_id, companies: [power] }
  })
}

test "a landowner sees only their own gates, and can't change them" with scenarios {
  play(() => {
    (supervisor, (ann, ann_id), (_, bo_id)) = (signed_in("admin"), invited("ann"), invited("bo"))
    (ridge, creek) =
      (add_gate(supervisor, "Ridge", 10, ann_id), add_gate(supervisor, "Creek", 9, ann_id))
    others = [
      add_gate(supervisor, "Orchard", 9.5, bo_id),
      add_gate(supervisor, "Wash", 1, none),
      "made-up",
    ]
    expect ann.send(Server.register.list()).map(it => it.id) == [creek, ridge]
    expect supervisor.send(Server.register.list()).map(it => it.name)
      == ["Wash", "Creek", "Orchard", "Ridge"]
    for id in others {
      expect ann.send(Server.gate_file.show(id)) fails e and e.message == "There's no such gate."
    }

    saved = supervisor.send(Server.gates.details(ridge))
    expect ann.send(Server.gates.add(saved)) fails e and e.kind is :forbidden
    expect ann.send(Server.gates.update(ridge, Edit.of(saved, saved))) fails e
      and e.kind is :forbidden
  })
}

test "a gate that changes hands goes to its new landowner alone" with scenarios, test_tabs {
  play(() => {
    (supervisor, (ann, ann_id), (bo, _)) = (signed_in("admin"), invited("ann"), invited("bo"))
    id = add_gate(supervisor, "Creek", 9, ann_id)
    tab = supervisor.open_tab("/gates/{id}")
    tab.click("Edit details")
    expect tab.value("Landowner") == "ann (ann@example.com)"
    tab.type("Landowner", "bo")
    tab.click(role(:option, "bo (bo@example.com)"))
    tab.click("Save")
    expect bo.send(Server.gate_file.show(id)).landowner == "bo"
    expect ann.send(Server.gate_file.show(id)) fails e and e.kind is :not_found
  })
}

test "an edit from a screen that's out of date is refused" with scenarios {
  play(() => {
    supervisor = signed_in("admin")
    id = add_gate(supervisor, "Creek", 9, none)
    stale = supervisor.send(Server.gates.details(id))
    edit_gate(supervisor, id, gate => { gate.name = "Creek crossing" })
    expect supervisor.send(Server.gates.update(id, Edit.of(stale, Details {
      ..stale,
      milepost: 8,
    }))) fails e and e.code == "changed_elsewhere"
  })
}

test "a gate only names a landowner and companies that exist" with scenarios {
  play(() => {
    supervisor = signed_in("admin")
    power = add_company(supervisor, "Valley Power")
    expect add_gate(supervisor, "Creek", 9, each("nobody", "")) fails e and e.kind is :invalid
    expect add_gate(supervisor, "Creek", 9, none, ["nobody"]) fails e and e.kind is :invalid
    expect add_gate(supervisor, "Creek", 9, none, [copy power, power]) fails e
      and e.kind is :invalid

    supervisor.send(Server.people.invite("ann", "ann@example.com", :landowner))
    ann_id = id_of(supervisor, "ann")
    _ = add_gate(supervisor, "Creek", 9, ann_id)
    expect supervisor.send(Server.people.withdraw(ann_id)) fails e
      and e.message == "Give their gates to someone else first."
  })
}

test "a retired gate needs no visit and takes no records, until it's back in use"
    with scenarios, test_tabs {
  play(() => {
    here = valley()
    book_visit(here.supervisor, here.creek, here.gus_id)
    expect not here.gus.open_tab("/gates/{here.creek}").is_visible("Retire")
    expect here.gus.send(Server.gates.set_retired(here.creek, true)) fails e
      and e.kind is :forbidden
    tab = here.supervisor.open_tab("/gates/{here.creek}")
    tab.click("Retire")
    tab.click("Retire gate")
    edit_gate(here.gus, here.creek, gate => { gate.name = "Old crossing" })

    expect not tab.is_visible("Record the chain") and not tab.is_visible("Report trouble")
    expect record_chain(here.gus, here.creek, []) fails e
      and e.message == "This gate has been retired."
    expect here.ann.send(Server.reports.add(here.creek, "Hello")) fails e and e.kind is :invalid
    expect names_on_list(here.supervisor) == ["Orchard lane", "Dry wash", "Ridge road"]
    register_tab = here.gus.open_tab("/")
    expect register_tab.texts(css(".stats dd")) == ["4", "1", "3", "1"]
    expect register_tab.texts(css("tbody .badge"))[1] == "Retired"

    tab.click("Put back in use")
    expect names_on_list(here.supervisor)[0] == "Old crossing"
      and names_on_list(here.gus).is_empty()
  })
}

test "a gate that's put back in use is on the list again, with nobody booked"
    with scenarios, test_tabs {
  play(() => {
    here = farms()
    record_chain(here.gus, here.north, landowner_alone())
    book_visit(here.supervisor, here.north, here.gus_id)
    here.supervisor.send(Server.gates.set_retired(here.north, true))
    expect names_on_list(here.supervisor) == whole_list and names_on_list(here.gus).is_empty()

    here.supervisor.send(Server.gates.set_retired(here.north, false))
    tab = here.supervisor.open_tab("/visits")
    expect tab.texts(css(".stops > :first-child :is(h2, .bring)"))
      == ["North pasture", "Bring Ann's key, a new padlock from Valley Power, and 1 spare link."]
    expect tab.is_visible("Book a visit to North pasture") and names_on_list(here.gus).is_empty()
  })
}

test "a gate can't be retired until its open reports are answered" with scenarios, test_tabs {
  play(() => {
    here = farms()
    tab = here.supervisor.open_tab("/gates/{here.north}")
    is_while_asked = each(true, false)
    if is_while_asked { tab.click("Retire") }
    here.ann.send(Server.reports.add(here.north, "Cattle out"))
    wait(5s)
    if not is_while_asked { tab.click("Retire") }
    tab.click("Retire gate")
    expect tab.is_visible("Answer this gate's open reports before you retire it.")
    expect tab.is_visible("Record the chain")
      and names_on_list(here.supervisor).has("North pasture")

    here.gus.send(Server.reports.answer(here.north, 1, "Back in"))
    tab.click("Retire")
    tab.click("Retire gate")
    expect tab.is_visible("This gate has been retired.")
  })
}

test "when a gate is retired as trouble is reported, just one of them succeeds" with scenarios {
  play(() => {
    here = farms()
    simulate(only: [], () => {
      statuses = tasks.map_index(2, i => match i {
        0 => here.supervisor.post_call(Server.gates.set_retired(here.north, true)).status()
        else => here.ann.post_call(Server.reports.add(here.north, "Cattle out")).status()
      })

      expect statuses.sorted() == [200, 400]
      expect names_on_list(here.supervisor).has("North pasture") == (statuses[1] == 200)
    })
  })
}
