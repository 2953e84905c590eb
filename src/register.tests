import test_tabs { css, open_tab }
import server/scenarios { anonymous }
import ./account { sign_in_by_form }
import ./main { play }
import ./people { invited }
import ./reports
import ./valley { valley }

test "a new server has no gates, and a visitor has to sign in" with scenarios, test_tabs {
  play(() => {
    expect anonymous().send(Server.register.list()) fails e and e.kind is :signed_out
    tab = open_tab("/")
    sign_in_by_form(tab, "admin", "a-password")
    expect tab.is_visible("No gates have been registered yet.")
  })
}

test "the register shows each gate's condition, in order along the line" with scenarios, test_tabs {
  play(() => {
    here = valley()
    here.bo.send(Server.reports.add(here.wash, "The chain is cut."))
    tab = here.gus.open_tab("/")
    expect tab.texts(css(".stats dd")) == ["5", "1", "4", "2"]
    expect tab.texts(css("tbody .row-link"))
      == ["North pasture", "Creek crossing", "Orchard lane", "Dry wash", "Ridge road"]
    expect tab.texts(css("tbody .badge")) == [
      "In order",
      "Locks out Valley Power",
      "Locks out Bo Lindqvist and Valley Power",
      "Not held shut",
      "Trouble reported",
      "Never recorded",
    ]

    // Orchard lane is 8.6 miles into the 18.9 from the first gate to the last.
    expect tab.attribute("Orchard lane, mile 11.00: Locks someone out", "style")?.contains("45.5%")
      == true
    expect tab.count(css(".marker.danger")) == 3 and tab.count(css(".marker.success")) == 1

    tab.type("Search", "valley power")
    expect tab.texts(css("tbody .row-link")) == ["Creek crossing", "Orchard lane"]
  })
}

test "a landowner's first screen has their own gates alone" with scenarios, test_tabs {
  play(() => {
    tab = valley().ann.open_tab("/")
    expect tab.texts(css("main h2")) == ["North pasture", "Creek crossing"]
    expect tab.texts(css(".badge")) == ["In order", "Locks out Valley Power"]
    expect tab.count(css(".chain-picture")) == 2 and not tab.is_visible("Register a gate")
    expect invited("cy").0
      .open_tab("/")
      .has_text(css("main"), "No gates are registered in your name")
  })
}

test "a gate with two faults is found by the less urgent one too" with scenarios, test_tabs {
  play(() => {
    here = valley()
    here.ann.send(Server.reports.add(here.north, "My key is stiff."))
    here.bo.send(Server.reports.add(here.wash, "The chain is cut."))
    tab = here.gus.open_tab("/")
    tab.click("Filter by Condition")
    tab.click(css("label", showing: "Trouble reported"))
    expect tab.texts(css("tbody .row-link")) == ["North pasture", "Dry wash"]
  })
}
