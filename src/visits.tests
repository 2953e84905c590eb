import test_tabs { css }
import server/scenarios
import server/scenarios { becomes_true, wait }
import ../share/chains { landowner_alone }
import ./helpers { book_visit, day, edit_gate, invited, names_on_list, record_chain, signed_in }
import ./main { play }
import ./people
import ./reports
import ./gate_file
import ./setups { valley }

with scenarios

test "the supervisor's list has the most urgent gates first, and no sound ones" with test_tabs {
  play(() => {
    here = valley()
    tab = here.supervisor.open_tab("/visits")
    expect tab.texts(css(".stops h2"))
      == ["Creek crossing", "Orchard lane", "Dry wash", "Ridge road"]

    here.ann.send(Server.reports.add(here.north, "My key is stiff."))
    expect becomes_true(15s, () => tab.is_visible("My key is stiff."))
    expect tab.texts(css(".stops h2"))
      == ["Creek crossing", "Orchard lane", "Dry wash", "North pasture", "Ridge road"]
    expect tab.is_visible("5 gates, with the most urgent first. Nobody is booked for 5 of them.")
  })
}

test "a supervisor books a visit, and it ends when the agent has put the gate right"
    with test_tabs {
  play(() => {
    here = valley()
    (office, field) = (here.supervisor.open_tab("/visits"), here.gus.open_tab("/visits"))
    expect field.is_visible("No visits are booked for you.")
    office.click("Book a visit to Creek crossing")
    office.type("Who goes", "Gus Ortega")
    office.type("By", "2027-02-27")
    office.click("Book")
    expect office.is_visible("That day has already passed.")
    office.type("By", "2027-03-04")
    office.click("Book")
    expect office.is_visible("4 gates, with the most urgent first. Nobody is booked for 3 of them.")
    expect here.ann.open_tab("/gates/{here.creek}")
      .is_visible("Gus Ortega is due to visit by Mar 4, 2027.")

    expect becomes_true(15s, () => field.texts(css(".stops h2")) == ["Creek crossing"])
    expect not field.is_visible("Change the visit to Creek crossing")
    field.click("Record the chain")
    field.click("Save record")
    expect names_on_list(here.gus) == ["Creek crossing"]
    field.click("Record the chain")
    field.click("Hang in a row")
    field.click("Save record")
    expect names_on_list(here.supervisor) == ["Orchard lane", "Dry wash", "Ridge road"]

    // The old booking doesn't come back with the next fault.
    record_chain(here.gus, here.creek, [])
    expect names_on_list(here.gus).is_empty()
  })
}

test "a visit also ends when an answer or an edit leaves nothing wrong" {
  play(() => {
    here = valley()
    here.ann.send(Server.reports.add(here.north, "My key is stiff."))
    record_chain(here.gus, here.ridge, landowner_alone())
    for id in [here.north[..], here.ridge[..]] { book_visit(here.supervisor, id, here.gus_id) }
    here.gus.send(Server.reports.answer(here.north, 1, "Oiled."))
    edit_gate(here.supervisor, here.ridge, gate => gate.companies.clear())
    for id in [here.north[..], here.ridge[..]] {
      expect here.gus.send(Server.gate_file.show(id)).booking is none
    }
  })
}

test "a visit is late once its day has passed, and can be canceled" with test_tabs {
  play(() => {
    here = valley()
    book_visit(here.supervisor, here.wash, here.gus_id)
    wait(48h)
    tab = here.supervisor.open_tab("/visits")
    expect tab.is_visible("Due Mar 3, 2027")
    wait(24h)
    expect becomes_true(15m, () => tab.is_visible("Late: was due Mar 3, 2027"))
    tab.click("Cancel the visit to Dry wash")
    expect tab.is_visible("Book a visit to Dry wash") and names_on_list(here.gus).is_empty()
  })
}

test "a visit can be booked for a day until that has ended in every time zone" {
  play(() => {
    here = valley()
    for_first = [here.creek[..], here.wash[..]].map(
      id => Server.visits.book(id, Seen.of(none), here.gus_id, day("2027-03-01"))
    )
    wait(26h)
    here.supervisor.send(for_first[0])
    wait(2h)
    expect here.supervisor.send(for_first[1]) fails e
      and e.message == "That day has already passed."
  })
}

test "a sound gate joins the list after a year, until it's recorded again" {
  play(() => {
    here = valley()
    wait(24h * 364)
    expect not names_on_list(signed_in("admin")).has("North pasture")
    wait(25h)
    supervisor = signed_in("admin")
    expect names_on_list(supervisor).last() == "North pasture"
    record_chain(
      supervisor,
      here.north,
      supervisor.send(Server.gate_file.show(here.north)).latest?.chain else [],
    )
    expect not names_on_list(supervisor).has("North pasture")
  })
}

test "a booking takes a supervisor, an agent, a gate that needs it, and a fresh look" {
  play(() => {
    here = valley()
    expect here.ann.send(Server.visits.list()) fails e and e.kind is :forbidden
    expect book_visit(here.gus, here.creek, here.gus_id) fails e and e.kind is :forbidden
    expect book_visit(here.supervisor, here.creek, here.ann_id) fails e
      and e.message == "Choose one of the land agents."
    expect book_visit(here.supervisor, here.north, here.gus_id) fails e
      and e.message == "This gate no longer needs a visit."

    book_visit(here.supervisor, here.creek, here.gus_id)
    (hal, hal_id) = invited("hal", :agent)
    expect names_on_list(hal).is_empty()
    expect book_visit(here.supervisor, here.creek, hal_id) fails e and e.code == "changed_elsewhere"
    expect here.supervisor.send(Server.visits.cancel(here.creek, Seen.of(none))) fails e
      and e.code == "changed_elsewhere"
    seen = Seen.of(here.gus.send(Server.visits.list())[0].booking)
    expect here.gus.send(Server.visits.cancel(here.creek, seen)) fails e and e.kind is :forbidden
  })
}

test "an agent who is disabled or demoted hands their visits back" {
  play(() => {
    here = valley()
    (hal, hal_id) = invited("hal", :agent)
    book_visit(here.supervisor, here.creek, here.gus_id)
    book_visit(here.supervisor, here.wash, hal_id)
    here.supervisor.send(
      each(
        Server.people.set_disabled(here.gus_id, true),
        Server.people.set_role(here.gus_id, :landowner),
      )
    )
    first = copy here.supervisor.send(Server.visits.list())[0]
    expect first.gate.id == here.creek and first.booking is none
    expect names_on_list(hal) == ["Dry wash"]
    expect book_visit(here.supervisor, here.creek, here.gus_id) fails e and e.kind is :invalid
  })
}
