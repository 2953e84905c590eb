// Repair plans, as a gate's page shows them.
import test_tabs { BrowserTab, css }
import server/scenarios
import server/scenarios { becomes_true }
import ../share/chain { Chain, Padlock }
import ../share/chains { gate_end, landowner_alone, padlock, post_end }
import ./gate_file
import ./gates
import ./helpers { book_visit, plan_on, record_chain }
import ./main { play }
import ./setups { Holder, Setup, crowded_gate, gate_with, valley }

with scenarios

// The drawing of the result: its padlocks' owners, and its links from the post to the gate.
fn drawn(tab: BrowserTab) -> List<Text> {
  tab.texts(css(".repair-plan .owner, .repair-plan .ring text"))
}

const creek_plan: List<Text> = [
  "Bring Pipeline Crew's key.",
  "Move Pipeline Crew's padlock from link 1–gate end to link 2–gate end.",
]

test "everyone who sees a bypassed gate sees its plan, until it's retired" with test_tabs {
  play(() => {
    here = valley()
    tab = [here.ann, here.gus, here.supervisor][each(0..3)].open_tab("/gates/{here.creek}")
    expect plan_on(tab) == creek_plan
    expect drawn(tab) == ["Ann Keller", "Valley Power", "Pipeline Crew", "1", "2"]
    expect tab.count(css(".repair-plan .open")) == 0
    here.supervisor.send(Server.gates.set_retired(here.creek, true))
    expect becomes_true(15s, () => not tab.is_visible("Repair plan"))
  })
}

fn plan_for(
  here: Setup,
  hung: [(Holder, Int, Int)],
  listed: [Holder] = [:power, :crew],
) -> List<Text> {
  plan_on(here.gus.open_tab("/gates/{gate_with(here, hung, listed: listed)}"))
}

test "a plan says whose keys and new padlocks to bring, and how many spare links" with test_tabs {
  play(() => {
    here = valley()
    expect plan_for(here, [(:ann, post_end, 1), (:power, post_end, 1), (:crew, 1, gate_end)]) == [
      "Bring Valley Power's key, Pipeline Crew's key, and 1 spare link.",
      "Move Valley Power's padlock from post end–link 1 to link 1–spare link 2.",
      "Move Pipeline Crew's padlock from link 1–gate end to spare link 2–gate end.",
    ]
    expect plan_for(here, [(:ann, post_end, 1), (:power, 1, gate_end)]) == [
      "Bring Valley Power's key, a new padlock from Pipeline Crew, and 1 spare link.",
      "Move Valley Power's padlock from link 1–gate end to link 1–spare link 2.",
      "Add a new padlock from Pipeline Crew at spare link 2–gate end.",
    ]
    expect plan_for(here, [(:power, post_end, 1), (:crew, 1, gate_end)])[0]
      == "Bring Valley Power's key, a new padlock from Ann Keller, and 1 spare link."
  })
}

test "an unknown padlock is cut off with no key, but only where the chain is faulty"
    with test_tabs {
  play(() => {
    here = valley()
    stranger: List<(Holder, Int, Int)> = [
      (:ann, post_end, 1),
      (:stranger, 1, 2),
      (:power, 2, gate_end),
    ]
    expect plan_for(here, stranger) == [
      "Bring a new padlock from Pipeline Crew and bolt cutters.",
      "Cut off the unknown padlock at link 1–link 2.",
      "Add a new padlock from Pipeline Crew at link 1–link 2.",
    ]
    expect plan_for(
      here,
      [(:ann, post_end, 1), (:power, 1, gate_end), (:stranger, post_end, gate_end)],
      listed: [:power],
    ) == ["Bring bolt cutters.", "Cut off the unknown padlock at post end–gate end."]
    expect plan_for(here, stranger, listed: [:power]).is_empty()
  })
}

test "a plan closes a gap with no spare link, and opens three padlocks to save a key"
    with test_tabs {
  play(() => {
    here = valley()
    expect plan_for(here, [(:ann, post_end, 1), (:crew, 2, gate_end)], listed: [:crew]) == [
      "Bring Pipeline Crew's key.",
      "Move Pipeline Crew's padlock from link 2–gate end to link 1–gate end.",
    ]
    expect plan_for(here, [
      (:power, post_end, 1),
      (:power, 1, 2),
      (:ann, 2, gate_end),
      (:crew, post_end, 1),
      (:power, post_end, 3),
    ])
      == [
        "Bring Valley Power's key and 1 spare link.",
        "Move Valley Power's padlock from post end–link 1 to link 1–link 3.",
        "Move Valley Power's padlock from link 1–link 2 to link 3–spare link 4.",
        "Move Valley Power's padlock from post end–link 3 to spare link 4–link 2.",
      ]
  })
}

test "a step gives a padlock's marking, and the plan follows a new record" with test_tabs {
  play(() => {
    here = valley()
    tab = here.ann.open_tab("/gates/{here.creek}")
    record_chain(here.gus, here.creek, [
      Padlock { ..padlock(:landowner, 3, 3), marking: "Brass" },
      Padlock { ..padlock(:unknown, gate_end, post_end), marking: "X1" },
    ])
    expect becomes_true(15s, () => plan_on(tab) != creek_plan)
    expect plan_on(tab)[1..3] == [
      "Cut off the unknown padlock marked “X1” at gate end–post end.",
      "Move Ann Keller's padlock marked “Brass” from link 3 alone to post end–link 3.",
    ]
    expect tab.texts(css(".repair-plan .marking")).has("Brass")
  })
}

test "20 padlocks side by side take all 20 keys and 19 spare links" with test_tabs {
  play(() => {
    here = valley()
    tab = here.ann.open_tab("/gates/{crowded_gate(here)}")
    keys = List.filled_by(19, i => "Northern Utility {i + 1}'s key").join(", ")
    expect plan_on(tab)[0] == "Bring Ann Keller's key, {keys}, and 19 spare links."
    expect tab.count(css(".steps li")) == 20 and drawn(tab).size == 20 + 19
  })
}

// ## Keys that can't be had

const no_way = "This chain can't be rehung without more keys."

test "an agent who marks keys as unavailable gets the best plan without them" with test_tabs {
  play(() => {
    here = valley()
    tab = here.gus.open_tab("/gates/{here.creek}")
    tab.click("Pipeline Crew's key")
    expect plan_on(tab) == [
      "Bring Ann Keller's key.",
      "Move Ann Keller's padlock from post end–link 1 to post end–link 2.",
    ]
    expect drawn(tab)[3..] == ["2", "1"]
    tab.click("Ann Keller's key")
    expect tab.is_visible(no_way) and plan_on(tab).is_empty() and drawn(tab).is_empty()
    expect not tab.is_visible("Record as planned")
    tab.click("Pipeline Crew's key")
    expect plan_on(tab) == creek_plan and not tab.is_visible(no_way)
  })
}

test "the marks aren't saved, and affect nobody else" with test_tabs {
  play(() => {
    here = valley()
    address: Text = "/gates/{here.creek}"
    tab = here.gus.open_tab(address)
    tab.click("Pipeline Crew's key")
    (office, farm) = (here.supervisor.open_tab(address), here.ann.open_tab(address))
    expect plan_on(office) == creek_plan and office.is_visible("Unavailable keys")
    expect plan_on(farm) == creek_plan and not farm.is_visible("Unavailable keys")
    expect not farm.is_visible("Record as planned")
    office.click("Visits")
    expect office.texts(css(".bring"))[0] == creek_plan[0]

    match each("reload", "back", "another gate") {
      "reload" => tab.reload()
      "back" => {
        tab.click("Visits")
        tab.back()
      }
      else => tab.visit(
        "/gates/{gate_with(here, [(:ann, post_end, 1), (:power, 1, 2), (:crew, 1, gate_end)])}"
      )
    }

    expect plan_on(tab) == creek_plan and not tab.is_checked("Pipeline Crew's key")
  })
}

test "a mark outlasts a new record, and doesn't stop its party bringing a padlock" with test_tabs {
  play(() => {
    here = valley()
    tab = here.gus.open_tab("/gates/{here.wash}")
    tab.click("Pipeline Crew's key")
    record_chain(here.supervisor, here.wash, [padlock(:landowner, post_end, 1)])
    expect becomes_true(15s, () => plan_on(tab)[0] == "Bring a new padlock from Pipeline Crew.")
    expect tab.is_checked("Pipeline Crew's key")
  })
}

// ## Recording the repair

fn latest_chain(here: Setup, id: Str) -> Chain {
  here.gus.send(Server.gate_file.show(id)).latest?.chain else never
}

test "a repair that's recorded as planned ends the plan and the booking" with test_tabs {
  play(() => {
    here = valley()
    book_visit(here.supervisor, here.creek, here.gus_id)
    found = latest_chain(here, here.creek)
    tab = here.gus.open_tab("/gates/{here.creek}")
    tab.click("Record as planned")
    expect tab.value("Marking on padlock 2") == "VP 4471"
    expect latest_chain(here, here.creek) == found
    tab.click("Save record")

    expect tab.is_visible("Every party can get through.") and not tab.is_visible("Repair plan")
    expect latest_chain(here, here.creek) == found[..2] + [padlock(found[2].owner, 2, gate_end)]
    expect here.gus.send(Server.gate_file.show(here.creek)).booking is none
    tab.back()
    expect tab.address() == "/gates/{here.creek}"
  })
}

test "the editor opens on the result that's being shown, and it can be changed" with test_tabs {
  play(() => {
    here = valley()
    var found = latest_chain(here, here.creek)
    found[0].marking = `"#1" & 100% 🔒+\`
    record_chain(here.gus, here.creek, found)
    tab = here.gus.open_tab("/gates/{here.creek}")
    tab.click("Pipeline Crew's key")
    tab.click("Record as planned")
    editor = if each(false, true) { here.gus.open_tab(tab.address()) } else { tab }
    editor.type("Marking on padlock 3", "PC 9")
    editor.focus("Note")
    editor.click("Save record")
    expect latest_chain(here, here.creek)
      == [Padlock { ..found[0], to: :link(2) }, found[1], Padlock { ..found[2], marking: "PC 9" }]
  })
}

test "a repair is refused if there's a newer record than its plan's" with test_tabs {
  play(() => {
    here = valley()
    tab = here.gus.open_tab("/gates/{here.creek}")

    // The page may not have heard of the newer record when the button is pressed.
    is_saved_first = each(false, true)
    if not is_saved_first { tab.click("Record as planned") }
    record_chain(here.supervisor, here.creek, landowner_alone())
    if is_saved_first {
      expect plan_on(tab) == creek_plan
      tab.click("Record as planned")
    }

    tab.click("Save record")
    expect tab.is_visible("Supervisor has saved a newer arrangement, so yours wasn't saved.")
    expect becomes_true(15s, () => tab.texts(css(".newer .owner")) == ["Ann Keller"])
    expect tab.value("Padlock 3 joins") == "Link 2"
    expect latest_chain(here, here.creek) == landowner_alone()
  })
}

test "an agent is asked before leaving a planned record, and Cancel forgets it" with test_tabs {
  play(() => {
    here = valley()
    tab = here.gus.open_tab("/gates/{here.creek}")
    tab.click("Record as planned")
    tab.click("Visits")
    expect tab.browser_messages().size == 1
    tab.click("Cancel")
    expect plan_on(tab) == creek_plan
    tab.click("Record the chain")
    expect tab.is_visible("Valley Power is locked out.") and tab.browser_messages().size == 1
  })
}
