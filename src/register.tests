import test_tabs { css, open_tab }
import server/scenarios { TestClient, anonymous }
import ../share/chain { Padlock }
import ../share/chains { Drawn, tangle }
import ./gates
import ./helpers { add_gate, invited, record_chain, sign_in_by_form, signed_in }
import ./main { play }
import ./reports
import ./setups { valley }

test "a new server has no gates, and a visitor has to sign in" with scenarios, test_tabs {
  play(() => {
    expect anonymous().send(Server.register.list()) fails e and e.kind is :signed_out
    tab = open_tab("/")
    sign_in_by_form(tab, "admin", "a-password")
    expect tab.is_visible("No gates have been registered yet.")
  })
}

test "the register shows each gate's condition, in order along the line" with scenarios, test_tabs {
  play(() => {
    here = valley()
    here.bo.send(Server.reports.add(here.wash, "The chain is cut."))
    tab = here.gus.open_tab("/")
    expect tab.texts(css(".stats dd")) == ["5", "1", "4", "2"]
    expect tab.texts(css("tbody .row-link"))
      == ["North pasture", "Creek crossing", "Orchard lane", "Dry wash", "Ridge road"]
    expect tab.texts(css("tbody .badge")) == [
      "In order",
      "Locks out Valley Power",
      "Locks out Bo Lindqvist and Valley Power",
      "Not held shut",
      "Trouble reported",
      "Never recorded",
    ]

    // Orchard lane is 8.6 miles into the 18.9 from the first gate to the last.
    expect tab.attribute("Orchard lane, mile 11.00: Locks someone out", "style")?.contains("45.5%")
      == true
    expect tab.count(css(".marker.danger")) == 3 and tab.count(css(".marker.success")) == 1

    tab.type("Search", "valley power")
    expect tab.texts(css("tbody .row-link")) == ["Creek crossing", "Orchard lane"]
  })
}

test "a landowner's first screen has their own gates alone" with scenarios, test_tabs {
  play(() => {
    tab = valley().ann.open_tab("/")
    expect tab.texts(css("main h2")) == ["North pasture", "Creek crossing"]
    expect tab.texts(css(".badge")) == ["In order", "Locks out Valley Power"]
    expect tab.count(css(".chain-picture")) == 2 and not tab.is_visible("Register a gate")
    expect invited("cy").0
      .open_tab("/")
      .has_text(css("main"), "No gates are registered in your name")
  })
}

test "a gate with two faults is found by the less urgent one too" with scenarios, test_tabs {
  play(() => {
    here = valley()
    here.ann.send(Server.reports.add(here.north, "My key is stiff."))
    here.bo.send(Server.reports.add(here.wash, "The chain is cut."))
    tab = here.gus.open_tab("/")
    tab.click("Filter by Condition")
    tab.click(css("label", showing: "Trouble reported"))
    expect tab.texts(css("tbody .row-link")) == ["North pasture", "Dry wash"]
  })
}

data DrawnGate { chain: List<Drawn>?, has_stranger: Bool, is_reported: Bool, is_retired: Bool }
type DrawnGates = List<DrawnGate> where it.size <= 5

fn add_drawn_gate(supervisor: TestClient, name: Str, drawn: DrawnGate) {
  id = add_gate(supervisor, name, 1, none)
  if drawn.chain is some(padlocks) {
    owner = if drawn.has_stranger { Owner.unknown } else { Owner.landowner }
    record_chain(supervisor, id, tangle(padlocks).map(it => Padlock { ..it, owner }))
  }

  if drawn.is_reported { supervisor.send(Server.reports.add(id, "Stuck")) }
  if drawn.is_retired {
    if drawn.is_reported { supervisor.send(Server.reports.answer(id, 1, "Oiled")) }
    supervisor.send(Server.gates.set_retired(id, true))
  }
}

fn has_condition(gate: ListedGate, condition: Str) -> Bool {
  match condition {
    "Retired" => gate.is_retired
    "In order" => not gate.is_retired and gate.reasons.is_empty()
    else => gate.reasons.any(reason => reason.label == condition)
  }
}

test "a filter or a search for a condition finds just the gates that have it" (drawn: DrawnGates)
    with scenarios, test_tabs {
  set_time_limit(2m)
  play(() => {
    supervisor = signed_in("admin")
    for i, gate in drawn { add_drawn_gate(supervisor, "Gate {i}", gate) }
    (listed, tab) = (supervisor.send(Server.register.list()), supervisor.open_tab("/"))
    for condition in Reason.all.map(it => it.label) + ["In order", "Retired"] {
      names = listed.filter(gate => has_condition(gate, condition)).map(gate => gate.name)
      if names.is_empty() { continue }
      tab.visit("/")
      tab.click("Filter by Condition")
      tab.click(css("label", showing: condition))
      expect tab.texts(css("tbody .row-link")) == names
      tab.visit("/")
      tab.type("Search", condition)
      expect tab.texts(css("tbody .row-link")) == names
    }
  })
}
