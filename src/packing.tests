// What the lists of visits, and the notice of one, say to bring.
import calls { Edit }
import test_tabs { BrowserTab, css }
import server/scenarios
import server/scenarios { becomes_true, wait }
import ../share/chain { Padlock }
import ../share/chains { gate_end, landowner_alone, padlock, post_end }
import ./helpers { add_company, add_gate, book_visit, edit_gate, invited, record_chain }
import ./main { play }
import ./people
import ./reports
import ./setups { gate_with, valley }

with scenarios

fn total(tab: BrowserTab) -> List<Text> { tab.texts(css(".packing-list li")) }

test "each gate on the list says what to bring, if it has a plan" with test_tabs {
  play(() => {
    here = valley()
    _ = gate_with(
      here,
      [(:ann, post_end, 1), (:stranger, 1, 2), (:power, 2, gate_end)],
      name: "Sound",
      listed: [:power],
    )
    _ = gate_with(here, List.filled(20, (:ann, post_end, gate_end)), name: "Full")
    tab = here.supervisor.open_tab("/visits")
    expect tab.texts(css(".stops h2, .bring")) == [
      "Creek crossing",
      "Bring Pipeline Crew's key.",
      "Orchard lane",
      "Bring Valley Power's key, Pipeline Crew's key, and 1 spare link.",
      "Full",
      "Dry wash",
      "Bring Pipeline Crew's key.",
      "Sound",
      "Ridge road",
    ]
    expect total(tab).is_empty()
  })
}

test "an agent's list begins with the total for their own gates" with test_tabs {
  play(() => {
    here = valley()
    for id in [
      gate_with(here, [(:ann, post_end, 1), (:power, 1, 2), (:crew, 1, gate_end)], name: "One"),
      gate_with(
        here,
        [(:ann, post_end, 1), (:power, post_end, 1), (:crew, 1, gate_end)],
        name: "Three",
      ),
      gate_with(here, [(:ann, post_end, 1), (:power, 1, gate_end)], name: "Four"),
      gate_with(
        here,
        [(:ann, post_end, 1), (:stranger, 1, 2), (:power, 2, gate_end)],
        name: "Five",
      ),
    ] {
      book_visit(here.supervisor, id, here.gus_id)
    }

    book_visit(here.supervisor, here.orchard, invited("hal", :agent).1)
    tab = here.gus.open_tab("/visits")
    expect tab.texts(css("h2")) == ["What to bring", "One", "Three", "Four", "Five"]
    expect total(tab) == [
      "Pipeline Crew's key for 2 gates: One and Three",
      "Valley Power's key for 2 gates: Three and Four",
      "2 new padlocks from Pipeline Crew: Four and Five",
      "2 spare links",
      "Bolt cutters",
    ]
  })
}

test "the total keeps landowners apart, even if they have the same name or no account"
    with test_tabs {
  play(() => {
    here = valley()
    (ann_id, bo_id) = (here.ann_id, here.bo_id)
    _ = here.supervisor.send(Server.people.rename(bo_id, Edit.of("Bo Lindqvist", "Ann Keller")))
    hung = each(List<Padlock>(), [padlock(:landowner, post_end, post_end)])
    landowners: List<Text?> = [copy ann_id, bo_id, ann_id, none, none]
    for i, landowner in landowners {
      id = add_gate(here.gus, "Gate {i}", 1, landowner)
      record_chain(here.gus, id, hung)
      book_visit(here.supervisor, id, here.gus_id)
    }

    expect total(here.gus.open_tab("/visits"))
      == if hung.is_empty() {
        [
          "2 new padlocks from Ann Keller: Gate 0 and Gate 2",
          "1 new padlock from Ann Keller: Gate 1",
          "1 new padlock from Landowner: Gate 3",
          "1 new padlock from Landowner: Gate 4",
        ]
      } else {
        [
          "Ann Keller's key for 2 gates: Gate 0 and Gate 2",
          "Ann Keller's key for 1 gate: Gate 1",
          "Landowner's key for 1 gate: Gate 3",
          "Landowner's key for 1 gate: Gate 4",
        ]
      }
  })
}

test "what to bring follows new records, and changes to a gate's parties" with test_tabs {
  play(() => {
    here = valley()
    book_visit(here.supervisor, here.ridge, here.gus_id)
    tab = here.gus.open_tab("/visits")
    expect not tab.is_visible("What to bring")

    edit_gate(here.gus, here.ridge, gate => gate.companies.clear())
    record_chain(here.gus, here.ridge, [padlock(:landowner, post_end, 1)])
    expect becomes_true(15s, () => total(tab) == ["Landowner's key for 1 gate: Ridge road"])

    fiber = add_company(here.supervisor, "County Fiber")
    edit_gate(here.gus, here.ridge, gate => gate.companies.push(fiber))
    expect becomes_true(15s, () => total(tab) == ["1 new padlock from County Fiber: Ridge road"])
    expect tab.texts(css(".bring")) == ["Bring a new padlock from County Fiber."]

    record_chain(here.gus, here.ridge, [padlock(:company(fiber), post_end, 1)])
    edit_gate(here.gus, here.ridge, gate => { gate.landowner_id = here.bo_id })
    expect becomes_true(15s, () => total(tab) == ["1 new padlock from Bo Lindqvist: Ridge road"])
  })
}

// ## The landowner's notice

const due = "Gus Ortega is due to visit by Mar 3, 2027."

fn notice(tab: BrowserTab) -> Text { tab.texts(css(".visit")).join("") }

test "the notice of a visit says when its plan needs the landowner's padlock or key"
    with test_tabs {
  play(() => {
    here = valley()
    id = gate_with(here, [(:power, post_end, 1), (:crew, 1, gate_end)])
    (farm, field) = (here.ann.open_tab("/gates/{id}"), here.gus.open_tab("/gates/{id}"))
    expect notice(farm) == ""
    book_visit(here.supervisor, id, here.gus_id)
    wait(15s)
    expect notice(farm) == "{due} A new padlock of yours is needed."
    expect notice(field) == "{due} A new padlock from Ann Keller is needed."

    record_chain(here.gus, id, landowner_alone())
    wait(15s)
    expect notice(farm) == "{due} Your key is needed."
    expect notice(field) == "{due} Ann Keller's key is needed."

    // The visit stays booked for the report, but there's no longer a plan.
    here.ann.send(Server.reports.add(id, "My key is stiff."))
    edit_gate(here.supervisor, id, gate => gate.companies.clear())
    wait(15s)
    expect notice(farm) == due
  })
}

test "the notice asks nothing of a landowner who isn't needed, whatever is marked" with test_tabs {
  play(() => {
    here = valley()
    book_visit(here.supervisor, here.creek, here.gus_id)
    field = here.gus.open_tab("/gates/{here.creek}")
    field.click("Pipeline Crew's key")
    expect notice(field) == due and notice(here.ann.open_tab("/gates/{here.creek}")) == due
  })
}
