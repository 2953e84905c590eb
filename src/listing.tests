// How a company comes to be listed for a gate, and how it's taken off.
import calls { Edit }
import tasks
import test_tabs { BrowserTab, css }
import server/scenarios
import server/scenarios { TestClient, becomes_true }
import ../share/chains { landowner_alone, row_of_both }
import ./gate_file
import ./gates { Details }
import ./helpers {
  add_company, add_gate, book_visit, edit_gate, invited, names_on_list, record_chain, signed_in,
  verdicts,
}
import ./main { play }
import ./records
import ./history
import ./visits

with scenarios

// Ann's gate, which has no record and lists no company. Gus is a land agent.
data Creek { id: Text, office: TestClient, gus: TestClient, gus_id: Text, power: Text }

fn unlisted_creek() -> Creek {
  (office, (gus, gus_id)) = (signed_in("admin"), invited("gus", :agent))
  power = add_company(office, "Valley Power")
  Creek { id: add_gate(gus, "Creek", 9, invited("ann").1), office, gus, gus_id, power }
}

fn Creek.listed(self) -> List<Text> { @gus.send(Server.gates.details(@id)).companies }

test "a company that wasn't ticked is locked out when its padlock is cut off" with test_tabs {
  play(() => {
    creek = unlisted_creek()
    record_chain(creek.gus, creek.id, row_of_both(:company(creek.power)))
    expect creek.listed() == [copy creek.power]
    tab = creek.gus.open_tab("/gates/{creek.id}/record")
    tab.click("Remove padlock 2")
    tab.click("Hang in a row")
    expect tab.texts(css(".summary")) == ["Valley Power is locked out."]

    tab.click("Save record")
    expect tab.address() == "/gates/{creek.id}"
    expect tab.texts(css(".summary")) == ["Valley Power is locked out."]
    expect creek.office.send(Server.visits.list())
        .map(stop => stop.gate.reasons.map(it => it.label))
      == [["Locks someone out"]]
    tab.click("See all 2 records")
    expect tab.texts(css("li:nth-child(1) .badge")) == ["Locked out Valley Power"]

    record_chain(creek.gus, creek.id, landowner_alone())
    expect creek.listed() == [copy creek.power]
  })
}

test "a padlock that's tried in the editor and never saved lists nobody" with test_tabs {
  play(() => {
    creek = unlisted_creek()
    tab = creek.gus.open_tab("/gates/{creek.id}/record")
    tab.click("Add a padlock")
    tab.type("Owner of padlock 2", "Valley Power")
    expect verdicts(tab) == ["ann: Gets through", "Valley Power: Gets through"]
    tab.click("Remove padlock 2")
    tab.click("Hang in a row")
    tab.click("Save record")
    expect tab.address() == "/gates/{creek.id}" and verdicts(tab) == ["ann: Gets through"]
    expect creek.listed().is_empty()
  })
}

fn Creek.cut_off_power(self) {
  record_chain(@gus, @id, row_of_both(:company(@power)))
  record_chain(@gus, @id, landowner_alone())
}

test "only a supervisor takes a locked-out company off, and a refused edit changes nothing" {
  play(() => {
    creek = unlisted_creek()
    creek.cut_off_power()
    book_visit(creek.office, creek.id, creek.gus_id)
    expect edit_gate(creek.gus, creek.id, gate => {
      gate.companies.clear()
      gate.name = "Ford"
    }) fails e
      and e.message
        == "Valley Power has to stay listed. Only a supervisor can take a company off a recorded gate."
    expect creek.listed() == [copy creek.power] and names_on_list(creek.gus) == ["Creek"]

    edit_gate(creek.gus, creek.id, gate => { gate.name = "Ford" })
    expect creek.listed() == [copy creek.power] and names_on_list(creek.gus) == ["Ford"]

    edit_gate(creek.office, creek.id, gate => gate.companies.clear())
    file = creek.gus.send(Server.gate_file.show(creek.id))
    expect file.reasons.is_empty() and file.booking is none
    expect creek.gus.send(Server.history.page(creek.id, none)).entries[0].locked_out
      == ["Valley Power"]
  })
}

test "nobody takes off a company that has a padlock, and an agent may before the first record" {
  play(() => {
    creek = unlisted_creek()
    edit_gate(creek.gus, creek.id, gate => gate.companies.push(copy creek.power))
    edit_gate(creek.gus, creek.id, gate => gate.companies.clear())
    expect creek.listed().is_empty()

    record_chain(creek.gus, creek.id, row_of_both(:company(creek.power)))
    for editor in [copy creek.gus, copy creek.office] {
      expect edit_gate(editor, creek.id, gate => gate.companies.clear()) fails e
        and e.message == "Valley Power has to stay listed. It has a padlock in the latest record."
    }
  })
}

test "a company stays listed if its padlock is recorded while someone takes it off" {
  play(() => {
    creek = unlisted_creek()
    creek.cut_off_power()
    saved = creek.office.send(Server.gates.details(creek.id))
    taking_off = Server.gates.update(creek.id, Edit.of(saved, Details { ..saved, companies: [] }))
    simulate(only: [], () => {
      statuses = tasks.map_index(2, i => {
        if i == 0 { return creek.office.post_call(taking_off).status() }
        creek.gus.post_call(
          Server.records.save(creek.id, 2, row_of_both(:company(creek.power)), "")
        ).status()
      })

      expect statuses[1] == 200
      record_chain(creek.gus, creek.id, landowner_alone())
      expect creek.office.send(Server.visits.list())[0].gate.locked_out == ["Valley Power"]
    })
  })
}

fn is_fixed(tab: BrowserTab, company: Str) -> Bool {
  tab.is_checked(company) and tab.is_disabled(company)
}

test "a box that can't be unticked is fixed, with the reason, and the rest can be edited"
    with test_tabs {
  play(() => {
    creek = unlisted_creek()
    crew = add_company(creek.office, "Pipeline Crew")
    record_chain(creek.gus, creek.id, row_of_both(:company(creek.power)))
    address: Text = "/gates/{creek.id}/edit"
    (office, field) = (creek.office.open_tab(address), creek.gus.open_tab(address))
    for tab in [office, field] {
      expect is_fixed(tab, "Valley Power") and tab.is_enabled("Pipeline Crew")
      expect tab.texts(css(".company small")) == ["It has a padlock in the latest record."]
    }

    record_chain(creek.gus, creek.id, landowner_alone())
    expect becomes_true(15s, () => office.is_enabled("Valley Power"))
    expect becomes_true(
      15s,
      () => field.texts(css(".company small"))
        == ["Only a supervisor can take a company off a recorded gate."],
    )
    expect is_fixed(field, "Valley Power")
    field.click("Pipeline Crew")
    expect field.is_enabled("Pipeline Crew")
    field.click("Save")
    expect creek.listed().sorted() == [copy creek.power, copy crew].sorted()

    office.reload()
    office.click("Valley Power")
    office.click("Save")
    expect creek.listed() == [crew]
  })
}

test "a box that was unticked is ticked again when someone records that company's padlock"
    with test_tabs {
  play(() => {
    creek = unlisted_creek()
    edit_gate(creek.gus, creek.id, gate => gate.companies.push(copy creek.power))
    tab = creek.gus.open_tab("/gates/{creek.id}/edit")
    tab.click("Valley Power")
    tab.type("Name", "Ford")
    expect not tab.is_checked("Valley Power")
    record_chain(creek.office, creek.id, row_of_both(:company(creek.power)))
    expect becomes_true(15s, () => is_fixed(tab, "Valley Power"))
    tab.click("Save")
    expect tab.texts(css("h1")) == ["Ford"] and creek.listed() == [copy creek.power]
  })
}

test "an open form follows other people's changes to the list, and doesn't undo them"
    with test_tabs {
  play(() => {
    creek = unlisted_creek()
    tab = creek.gus.open_tab("/gates/{creek.id}/edit")
    creek.cut_off_power()
    expect becomes_true(15s, () => is_fixed(tab, "Valley Power"))
    edit_gate(creek.office, creek.id, gate => gate.companies.clear())
    expect becomes_true(15s, () => tab.is_enabled("Valley Power"))
    expect not tab.is_checked("Valley Power")
    tab.type("Name", "Ford")
    tab.click("Save")
    expect tab.texts(css("h1")) == ["Ford"] and creek.listed().is_empty()
  })
}
