// Putting a gate off and bringing it back, on the screens.
import test_tabs { BrowserTab, css }
import server/scenarios
import server/scenarios { becomes_true, kill, start, wait }
import ../share/chains { in_pieces, landowner_alone, row_of_both, with_stranger }
import ./helpers {
  book_visit, edit_gate, names_on_list, plan_on, put_off_until, record_chain, signed_in, wait_until,
}
import ./main { play }
import ./reports
import ./setups { Setup, farms, valley, whole_list }

with scenarios

fn stops(tab: BrowserTab) -> List<Text> { tab.texts(css(".stops hgroup h2")) }

fn send_form(tab: BrowserTab, until: Str, reason: Str) {
  tab.type("Until", until)
  tab.type("Reason", reason)
  press(tab)
}

fn press(tab: BrowserTab) { tab.click(css("dialog button", text: "Put off")) }

test "a gate that's put off leaves the list and its count, and its page says why" with test_tabs {
  play(() => {
    here = farms()
    tab = here.supervisor.open_tab("/visits")
    expect stops(tab) == whole_list
    tab.click("Put off Mill race")
    send_form(tab, "2027-03-15", "Track flooded")
    expect stops(tab) == ["Dry wash", "Ridge road"]
    expect tab.is_visible("2 gates, with the most urgent first. Nobody is booked for 2 of them.")

    for viewer in [copy here.ann, copy here.gus] {
      page = viewer.open_tab("/gates/{here.mill}")
      expect page.texts(css(".notice")) == [
        "Nobody knows who owns one of these padlocks.",
        "Put off until Mar 15, 2027: Track flooded",
      ]
      expect not page.is_visible("Bring back")
    }
  })
}

test "the register adds a badge that its search and filter find, and keeps its counts"
    with test_tabs {
  play(() => {
    here = farms()
    put_off_until(here.supervisor, here.mill, "2027-03-15")
    expect here.ann.open_tab("/").texts(css(".badge"))
      == ["In order", "Never recorded", "Unknown padlock", "Put off"]
    tab = here.gus.open_tab("/")
    expect tab.texts(css(".stats dd")) == ["4", "1", "3", "0"]
    if each(true, false) {
      tab.type("Search", "put off")
    } else {
      tab.click("Filter by Condition")
      tab.click(css("label", showing: "Put off"))
    }

    expect tab.texts(css("tbody :is(.row-link, .badge)"))
      == ["Mill race", "Unknown padlock", "Put off"]
  })
}

test "screens that are left open show that a gate is back when its day begins" with test_tabs {
  play(() => {
    here = farms()
    put_off_until(here.supervisor, here.mill, "2027-03-15")
    kill()
    start([])
    wait_until("2027-03-14T23:59:00Z")
    supervisor = signed_in("admin")
    (list, page, register) = (
      supervisor.open_tab("/visits"),
      supervisor.open_tab("/gates/{here.mill}"),
      supervisor.open_tab("/"),
    )
    expect stops(list) == ["Dry wash", "Ridge road"]
    expect page.is_visible("Bring back") and register.is_visible(css(".badge", text: "Put off"))
    wait_until("2027-03-15T00:00:02Z")
    expect stops(list) == whole_list
    expect not page.screen().contains("Put off") and not register.screen().contains("Put off")
  })
}

test "putting off a booked gate cancels the visit, and it comes back with nobody booked"
    with test_tabs {
  play(() => {
    here = farms()
    for id in [here.wash[..], here.ridge[..]] { book_visit(here.supervisor, id, here.gus_id) }
    (office, field) = (here.supervisor.open_tab("/visits"), here.gus.open_tab("/visits"))
    expect field.texts(css(".packing-list li")) == ["Pipeline Crew's key for 1 gate: Dry wash"]
    expect not field.screen().contains("Put off")
    plan = plan_on(here.bo.open_tab("/gates/{here.wash}"))

    office.click("Put off Dry wash")
    expect office.is_visible("This cancels Gus's visit.")
    send_form(office, "2027-04-01", "Chain is off for sowing")
    expect becomes_true(15s, () => stops(field) == ["Ridge road"])
    expect not field.is_visible("What to bring")
    farm = here.bo.open_tab("/gates/{here.wash}")
    expect farm.texts(css(".notice")) == ["Put off until Apr 1, 2027: Chain is off for sowing"]
    expect plan_on(farm) == plan and plan[0] == "Bring Pipeline Crew's key."

    office.visit("/gates/{here.wash}")
    office.click("Bring back")
    expect not office.screen().contains("Put off")
    office.click("Visits")
    expect stops(office) == whole_list
    office.click("Book a visit to Dry wash")
    office.type("Who goes", "Gus")
    office.click("Book")
    expect names_on_list(here.gus) == ["Dry wash", "Ridge road"]
  })
}

test "the form says what's wrong with a day or a reason" with test_tabs {
  play(() => {
    here = farms()
    tab = here.supervisor.open_tab("/visits")
    tab.click("Put off Ridge road")
    send_form(tab, "2027-08-29", "Crop standing")
    expect tab.is_visible("Choose a day 1 to 180 days from today, which is 2027-03-01 in UTC.")
    send_form(tab, "2027-08-28", each("   ", "x".repeat(201)))
    expect tab.is_visible("Give a reason, in up to 200 characters.")
    expect names_on_list(here.supervisor) == whole_list
    send_form(tab, "2027-08-28", "x".repeat(200))
    expect stops(tab) == ["Dry wash", "Mill race"]
  })
}

test "the list says why a gate that locks someone out can't be put off" with test_tabs {
  play(() => {
    tab = valley().supervisor.open_tab("/visits")
    expect stops(tab).map(name => tab.is_disabled("Put off {name}")) == [true, true, false, false]
    expect tab.count(css("small", text: "It can't be put off while it locks someone out.")) == 2
  })
}

test "an empty list doesn't say that all is well while a gate is put off" with test_tabs {
  play(() => {
    expect signed_in("admin").open_tab("/visits").is_visible("No gate needs a visit.")
    here = farms()
    for id in [here.wash[..], here.mill[..], here.ridge[..]] {
      put_off_until(here.supervisor, id, "2027-04-01")
    }

    expect here.supervisor.open_tab("/visits")
      .is_visible("No gate needs a visit, apart from those that are put off.")
  })
}

test "a gate that stood open stays put off until it's shut and then opened again" with test_tabs {
  play(() => {
    here = farms()
    tab = here.supervisor.open_tab("/visits")
    put_off_until(here.supervisor, here.wash, "2027-08-01")
    for chain in [in_pieces(here.crew()), [], with_stranger(here.crew())] {
      record_chain(here.gus, here.wash, chain)
      expect names_on_list(here.supervisor) == ["Mill race", "Ridge road"]
    }

    expect becomes_true(15s, () => stops(tab) == ["Mill race", "Ridge road"])
    record_chain(here.gus, here.wash, in_pieces(here.crew()))
    expect becomes_true(15s, () => stops(tab) == whole_list)
    tab.click("Put off Dry wash")
    send_form(tab, "2027-08-01", "Track flooded")
    expect stops(tab) == ["Mill race", "Ridge road"]
  })
}

test "an open gate that gains a company stays put off, until it's shut without them"
    with test_tabs {
  play(() => {
    here = farms()
    put_off_until(here.supervisor, here.wash, "2027-08-01")
    edit_gate(here.gus, here.wash, gate => gate.companies.push(copy here.power_id))
    expect names_on_list(here.supervisor) == ["Mill race", "Ridge road"]
    record_chain(here.gus, here.wash, row_of_both(here.crew()))
    tab = here.supervisor.open_tab("/visits")
    expect stops(tab) == whole_list
    expect tab.texts(css(".stops > :first-child :is(.badge, .bring)")) == [
      "Locks out Valley Power",
      "Bring Pipeline Crew's key, a new padlock from Valley Power, and 1 spare link.",
    ]
  })
}

test "a gate that's put off for its age has no notice or badge once it's recorded again"
    with test_tabs {
  play(() => {
    here = farms()
    wait(24h * 365)
    (supervisor, gus) = (signed_in("admin"), signed_in("gus"))
    expect names_on_list(supervisor) == whole_list + ["North pasture"]
    put_off_until(supervisor, here.north, "2028-04-01")
    record_chain(gus, here.north, row_of_both(here.power()))
    expect names_on_list(supervisor) == whole_list
    expect gus.open_tab("/gates/{here.north}").count(css(".notice")) == 0
    expect gus.open_tab("/").texts(css("tbody tr:first-child :is(.row-link, .badge)"))
      == ["North pasture", "In order"]
  })
}

// ## Trouble that comes while the form is open

// The supervisor's list, with Mill race's form filled in.
fn filled_form(here: Setup) -> BrowserTab {
  tab = here.supervisor.open_tab("/visits")
  tab.click("Put off Mill race")
  tab.type("Until", "2027-08-01")
  tab.type("Reason", "Track flooded")
  tab
}

// The server gets the press after someone's change, which the screen may not have heard of.
fn press_after(tab: BrowserTab, has_heard: Bool, change: fn()) {
  if not has_heard {
    tab.set_network(:late_request(2s))
    press(tab)
  }

  change()
  wait(5s)
  if has_heard { press(tab) }
}

fn news(tab: BrowserTab) -> List<Text> { tab.texts(css("dialog .news > :not(strong)")) }

fn is_mill_put_off(here: Setup) -> Bool { not names_on_list(here.supervisor).has("Mill race") }

test "each new report stops a press, and the form shows it and keeps what was entered"
    with test_tabs {
  play(() => {
    here = farms()
    book_visit(here.supervisor, here.mill, here.gus_id)
    (tab, has_heard) = (filled_form(here), each(true, false))
    reported: List<Text> = ["Chain cut, cattle on the road", "Post is down"]
    for i, text in reported {
      press_after(tab, has_heard, () => here.ann.send(Server.reports.add(here.mill, text)))
      expect tab.is_visible(
        "This gate has new trouble, so it wasn't put off. Press again to put it off anyway."
      )
      expect names_on_list(here.supervisor) == whole_list
        and names_on_list(here.gus) == ["Mill race"]
      expect news(tab) == reported[..i + 1]
      expect (tab.value("Until"), tab.value("Reason")) == ("2027-08-01", "Track flooded")
    }

    press(tab)
    expect stops(tab) == ["Dry wash", "Ridge road"]
    expect here.ann.open_tab("/gates/{here.mill}").count(css(".status"), "Waiting for an answer")
      == 2
  })
}

test "a gate that's newly left open stops a press, and the form says so" with test_tabs {
  play(() => {
    here = farms()
    tab = filled_form(here)
    press_after(tab, each(true, false), () => record_chain(here.gus, here.mill, []))
    expect stops(tab) == ["Mill race", "Dry wash", "Ridge road"]
    expect news(tab) == ["This gate isn't held shut."]
    press(tab)
    expect stops(tab) == ["Dry wash", "Ridge road"]
  })
}

test "a press isn't stopped by what the list already showed, or by what's no longer wrong"
    with test_tabs {
  play(() => {
    here = farms()
    tab = here.supervisor.open_tab("/visits")
    here.ann.send(Server.reports.add(here.mill, "My key sticks"))
    expect becomes_true(15s, () => tab.is_visible("My key sticks"))
    tab.click("Put off Mill race")
    match each("nothing", "same chain", "answered", "reported and answered") {
      "same chain" => record_chain(here.gus, here.mill, with_stranger(here.power()))
      "answered" => here.gus.send(Server.reports.answer(here.mill, 1, "Oiled"))
      "reported and answered" => {
        here.ann.send(Server.reports.add(here.mill, "Post is down"))
        here.gus.send(Server.reports.answer(here.mill, 2, "Stood it up"))
      }
      else => {}
    }

    wait(5s)
    send_form(tab, "2027-08-01", "Track flooded")
    expect is_mill_put_off(here)
  })
}

test "a new report stops a press even if it repeats one that has since been answered"
    with test_tabs {
  play(() => {
    here = farms()
    here.ann.send(Server.reports.add(here.mill, "Cattle out"))
    tab = filled_form(here)
    press_after(tab, each(true, false), () => {
      here.gus.send(Server.reports.answer(here.mill, 1, "Back in"))
      here.ann.send(Server.reports.add(here.mill, "Cattle out"))
    })

    expect not is_mill_put_off(here) and news(tab) == ["Cattle out"]
  })
}

test "a form that's opened again starts from what the list shows then" with test_tabs {
  play(() => {
    here = farms()
    tab = filled_form(here)
    press_after(tab, true, () => here.ann.send(Server.reports.add(here.mill, "Cattle out")))
    tab.click("Close")
    record_chain(here.gus, here.mill, [])
    wait(5s)
    tab.click("Put off Mill race")
    expect news(tab).is_empty()
    send_form(tab, "2027-08-01", "Track flooded")
    expect is_mill_put_off(here)
  })
}

test "a changed booking stops one press, even if a report comes with it" with test_tabs {
  play(() => {
    here = farms()
    tab = filled_form(here)
    reported: List<Text> = each([], ["Post is down"])
    press_after(tab, each(true, false), () => {
      book_visit(here.supervisor, here.mill, here.gus_id)
      for text in reported { here.ann.send(Server.reports.add(here.mill, text)) }
    })

    expect not is_mill_put_off(here) and news(tab) == reported
    expect tab.is_visible("This cancels Gus's visit.")
    press(tab)
    expect is_mill_put_off(here)
  })
}

test "a booking that changed just before the form was opened stops one press too" with test_tabs {
  play(() => {
    here = farms()
    tab = here.supervisor.open_tab("/visits")
    book_visit(here.supervisor, here.mill, here.gus_id)
    wait(5s)
    tab.click("Put off Mill race")
    send_form(tab, "2027-08-01", "Track flooded")
    expect not is_mill_put_off(here)
    press(tab)
    expect is_mill_put_off(here)
  })
}

test "a lockout that comes while the form is open stops every press" with test_tabs {
  play(() => {
    here = farms()
    tab = filled_form(here)
    refusal = "This gate locks someone out, so it has to stay on the list."
    press_after(tab, each(true, false), () => record_chain(here.gus, here.mill, landowner_alone()))
    expect tab.is_visible(refusal)
    press(tab)
    expect tab.is_visible(refusal) and stops(tab) == ["Mill race", "Dry wash", "Ridge road"]
  })
}

test "the form still shows what's new when the next press is refused for its day" with test_tabs {
  play(() => {
    here = farms()
    tab = filled_form(here)
    tab.type("Until", "2027-08-29")
    press_after(tab, each(true, false), () => {
      here.ann.send(Server.reports.add(here.mill, "Post is down"))
    })

    expect tab.has_text(css("dialog"), "This gate has new trouble")
    press(tab)
    expect tab.is_visible("Choose a day 1 to 180 days from today, which is 2027-03-01 in UTC.")
    expect news(tab) == ["Post is down"] and not is_mill_put_off(here)
    tab.type("Until", "2027-08-28")
    press(tab)
    expect is_mill_put_off(here)
  })
}
