// Putting a gate off and bringing it back, on the screens.
import test_tabs { BrowserTab, css }
import server/scenarios
import server/scenarios { TestClient, becomes_true, kill, start }
import ../share/chain { Chain }
import ../share/passage { padlock }
import ./account { signed_in }
import ./deferrals { farms, put_off_until, wait_until, whole_list, with_stranger }
import ./main { play }
import ./records { record_chain }
import ./repairing { plan_on }
import ./valley { valley }
import ./visits { book_visit, names_on_list }

with scenarios

fn stops(tab: BrowserTab) -> List<Text> { tab.texts(css(".stops h2")) }

fn send_form(tab: BrowserTab, until: Str, reason: Str) {
  tab.type("Until", until)
  tab.type("Reason", reason)
  tab.click(css("dialog button", text: "Put off"))
}

test "a gate that's put off leaves the list and its count, and its page says why" with test_tabs {
  play(() => {
    here = farms()
    tab = here.office.open_tab("/visits")
    expect stops(tab) == whole_list
    tab.click("Put off Mill race")
    send_form(tab, "2027-03-15", "Track flooded")
    expect stops(tab) == ["Dry wash", "Ridge road"]
    expect tab.is_visible("2 gates, with the most urgent first. Nobody is booked for 2 of them.")

    for viewer in [copy here.ann, copy here.gus] {
      page = viewer.open_tab("/gates/{here.mill}")
      expect page.texts(css(".notice")) == [
        "Nobody knows who owns one of these padlocks.",
        "Put off until Mar 15, 2027: Track flooded",
      ]
      expect not page.is_visible("Bring back")
    }
  })
}

test "the register adds a badge that its search and filter find, and keeps its counts"
    with test_tabs {
  play(() => {
    here = farms()
    put_off_until(here.office, here.mill, "2027-03-15")
    expect here.ann.open_tab("/").texts(css(".badge"))
      == ["In order", "Never recorded", "Unknown padlock", "Put off"]
    tab = here.gus.open_tab("/")
    expect tab.texts(css(".stats dd")) == ["4", "1", "3", "0"]
    if each(true, false) {
      tab.type("Search", "put off")
    } else {
      tab.click("Filter by Condition")
      tab.click(css("label", showing: "Put off"))
    }

    expect tab.texts(css("tbody :is(.row-link, .badge)"))
      == ["Mill race", "Unknown padlock", "Put off"]
  })
}

test "screens that are left open show that a gate is back when its day begins" with test_tabs {
  play(() => {
    here = farms()
    put_off_until(here.office, here.mill, "2027-03-15")
    kill()
    start([])
    wait_until("2027-03-14T23:59:00Z")
    office = signed_in("admin")
    (list, page, register) =
      (office.open_tab("/visits"), office.open_tab("/gates/{here.mill}"), office.open_tab("/"))
    expect stops(list) == ["Dry wash", "Ridge road"]
    expect page.is_visible("Bring back") and register.is_visible(css(".badge", text: "Put off"))
    wait_until("2027-03-15T00:00:02Z")
    expect stops(list) == whole_list
    expect not page.screen().contains("Put off") and not register.screen().contains("Put off")
  })
}

test "putting off a booked gate cancels the visit, and it comes back with nobody booked"
    with test_tabs {
  play(() => {
    here = farms()
    for id in [here.wash[..], here.ridge[..]] { book_visit(here.office, id, here.gus_id) }
    (office, field) = (here.office.open_tab("/visits"), here.gus.open_tab("/visits"))
    expect field.texts(css(".packing-list li")) == ["Pipeline Crew's key for 1 gate: Dry wash"]
    expect not field.screen().contains("Put off")
    plan = plan_on(here.bo.open_tab("/gates/{here.wash}"))

    office.click("Put off Dry wash")
    expect office.is_visible("This cancels Gus's visit.")
    send_form(office, "2027-04-01", "Chain is off for sowing")
    expect becomes_true(15s, () => stops(field) == ["Ridge road"])
    expect not field.is_visible("What to bring")
    farm = here.bo.open_tab("/gates/{here.wash}")
    expect farm.texts(css(".notice")) == ["Put off until Apr 1, 2027: Chain is off for sowing"]
    expect plan_on(farm) == plan and plan[0] == "Bring Pipeline Crew's key."

    office.visit("/gates/{here.wash}")
    office.click("Bring back")
    expect not office.screen().contains("Put off")
    office.click("Visits")
    expect stops(office) == whole_list
    office.click("Book a visit to Dry wash")
    office.type("Who goes", "Gus")
    office.click("Book")
    expect names_on_list(here.gus) == ["Dry wash", "Ridge road"]
  })
}

test "the form says what's wrong with a day or a reason" with test_tabs {
  play(() => {
    here = farms()
    tab = here.office.open_tab("/visits")
    tab.click("Put off Ridge road")
    send_form(tab, "2027-08-29", "Crop standing")
    expect tab.is_visible("Choose a day 1 to 180 days from today, which is 2027-03-01 in UTC.")
    send_form(tab, "2027-08-28", each("   ", "x".repeat(201)))
    expect tab.is_visible("Give a reason, in up to 200 characters.")
    expect names_on_list(here.office) == whole_list
    send_form(tab, "2027-08-28", "x".repeat(200))
    expect stops(tab) == ["Dry wash", "Mill race"]
  })
}

test "the list says why a gate that locks someone out can't be put off" with test_tabs {
  play(() => {
    tab = valley().supervisor.open_tab("/visits")
    expect stops(tab).map(name => tab.is_disabled("Put off {name}")) == [true, true, false, false]
    expect tab.count(css("small", text: "It can't be put off while it locks someone out.")) == 2
  })
}

test "an empty list doesn't say that all is well while a gate is put off" with test_tabs {
  play(() => {
    expect signed_in("admin").open_tab("/visits").is_visible("No gate needs a visit.")
    here = farms()
    for id in [here.wash[..], here.mill[..], here.ridge[..]] {
      put_off_until(here.office, id, "2027-04-01")
    }

    expect here.office.open_tab("/visits")
      .is_visible("No gate needs a visit, apart from those that are put off.")
  })
}

test "a gate that stood open stays put off until it's shut and then opened again" with test_tabs {
  play(() => {
    here = farms()
    tab = here.office.open_tab("/visits")
    put_off_until(here.office, here.wash, "2027-08-01")
    in_pieces: Chain = [padlock(:landowner, 0, 1), padlock(here.crew, 2, 9)]
    for chain in [copy in_pieces, [], with_stranger(here.crew)] {
      record_chain(here.gus, here.wash, chain)
      expect names_on_list(here.office) == ["Mill race", "Ridge road"]
    }

    expect becomes_true(15s, () => stops(tab) == ["Mill race", "Ridge road"])
    record_chain(here.gus, here.wash, in_pieces)
    expect becomes_true(15s, () => stops(tab) == whole_list)
    tab.click("Put off Dry wash")
    send_form(tab, "2027-08-01", "Track flooded")
    expect stops(tab) == ["Mill race", "Ridge road"]
  })
}
