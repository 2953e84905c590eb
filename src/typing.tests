// What someone has typed isn't lost without their say.
import test_tabs
import server/scenarios
import ./main { play }
import ./reports
import ./setups { Setup, valley }

// Each text field that's on a screen of its own, with that screen's address.
fn text_fields(here: Setup) -> List<(Text, Text)> {
  gate: Text = "/gates/{here.north}"
  [
    ("/new-gate", "Name"),
    ("/new-gate", "Directions"),
    ("{gate}/edit", "Name"),
    ("{gate}/edit", "Directions"),
    ("{gate}/record", "Marking on padlock 1"),
    ("{gate}/record", "Note"),
    (copy gate, "Answer to report 1"),
    (copy gate, "Is something wrong at this gate?"),
  ]
}

test "whoever leaves a screen is asked first, or finds their typing there again"
    with scenarios, test_tabs {
  set_time_limit(2m)
  play(() => {
    here = valley()
    here.ann.send(Server.reports.add(here.north, "My key is stiff."))
    fields = text_fields(here)
    (address, field) = fields[each(0..fields.size)]
    tab = here.gus.open_tab("/companies")
    tab.visit(address)
    tab.type(field, "Mind the bull")
    way_out = each("link", "back", "reload")
    match way_out {
      "link" => tab.click("Visits")
      "back" => tab.back()
      else => tab.reload()
    }

    if not tab.browser_messages().is_empty() { return }
    if tab.address() != address { tab.visit(address) }
    expect tab.value(field) == "Mind the bull" or tab.screen().contains("Mind the bull")
  })
}

test "a reason for putting a gate off is there again after leaving" with scenarios, test_tabs {
  play(() => {
    tab = valley().supervisor.open_tab("/companies")
    tab.visit("/visits")
    tab.click("Put off Dry wash")
    tab.type("Reason", "Mind the bull")
    if each(true, false) { tab.back() } else { tab.reload() }
    if tab.address() != "/visits" { tab.visit("/visits") }
    tab.click("Put off Dry wash")
    expect tab.value("Reason") == "Mind the bull" or tab.screen().contains("Mind the bull")
  })
}
