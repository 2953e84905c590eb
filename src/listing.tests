// How a company comes to be listed for a gate, and how it's taken off.
import calls { Edit }
import tasks
import test_tabs { BrowserTab, css }
import server/scenarios
import server/scenarios { becomes_true }
import ../share/chains { landowner_alone, row_of_both }
import ./gate_file
import ./gates { Details }
import ./helpers { book_visit, edit_gate, names_on_list, record_chain, verdicts }
import ./main { play }
import ./records
import ./history
import ./setups { Setup, unlisted_creek }
import ./visits

with scenarios

fn listed(here: Setup) -> List<Text> { here.gus.send(Server.gates.details(here.creek)).companies }

test "a company that wasn't ticked is locked out when its padlock is cut off" with test_tabs {
  play(() => {
    here = unlisted_creek()
    record_chain(here.gus, here.creek, row_of_both(here.power()))
    expect listed(here) == [copy here.power_id]
    tab = here.gus.open_tab("/gates/{here.creek}/record")
    tab.click("Remove padlock 2")
    tab.click("Hang in a row")
    expect tab.texts(css(".summary")) == ["Valley Power is locked out."]

    tab.click("Save record")
    expect tab.address() == "/gates/{here.creek}"
    expect tab.texts(css(".summary")) == ["Valley Power is locked out."]
    expect here.supervisor.send(Server.visits.list())
        .map(stop => stop.gate.reasons.map(it => it.label))
      == [["Locks someone out"]]
    tab.click("See all 2 records")
    expect tab.texts(css("li:nth-child(1) .badge")) == ["Locked out Valley Power"]

    record_chain(here.gus, here.creek, landowner_alone())
    expect listed(here) == [copy here.power_id]
  })
}

test "a padlock that's tried in the editor and never saved lists nobody" with test_tabs {
  play(() => {
    here = unlisted_creek()
    tab = here.gus.open_tab("/gates/{here.creek}/record")
    tab.click("Add a padlock")
    tab.type("Owner of padlock 2", "Valley Power")
    expect verdicts(tab) == ["Ann: Gets through", "Valley Power: Gets through"]
    tab.click("Remove padlock 2")
    tab.click("Hang in a row")
    tab.click("Save record")
    expect tab.address() == "/gates/{here.creek}" and verdicts(tab) == ["Ann: Gets through"]
    expect listed(here).is_empty()
  })
}

fn cut_off_power(here: Setup) {
  record_chain(here.gus, here.creek, row_of_both(here.power()))
  record_chain(here.gus, here.creek, landowner_alone())
}

test "only a supervisor takes a locked-out company off, and a refused edit changes nothing" {
  play(() => {
    here = unlisted_creek()
    cut_off_power(here)
    book_visit(here.supervisor, here.creek, here.gus_id)
    expect edit_gate(here.gus, here.creek, gate => {
      gate.companies.clear()
      gate.name = "Ford"
    }) fails e
      and e.message
        == "Valley Power has to stay listed. Only a supervisor can take a company off a recorded gate."
    expect listed(here) == [copy here.power_id] and names_on_list(here.gus) == ["Creek"]

    edit_gate(here.gus, here.creek, gate => { gate.name = "Ford" })
    expect listed(here) == [copy here.power_id] and names_on_list(here.gus) == ["Ford"]

    edit_gate(here.supervisor, here.creek, gate => gate.companies.clear())
    file = here.gus.send(Server.gate_file.show(here.creek))
    expect file.reasons.is_empty() and file.booking is none
    expect here.gus.send(Server.history.page(here.creek, none)).entries[0].locked_out
      == ["Valley Power"]
  })
}

test "nobody takes off a company that has a padlock, and an agent may before the first record" {
  play(() => {
    here = unlisted_creek()
    edit_gate(here.gus, here.creek, gate => gate.companies.push(copy here.power_id))
    edit_gate(here.gus, here.creek, gate => gate.companies.clear())
    expect listed(here).is_empty()

    record_chain(here.gus, here.creek, row_of_both(here.power()))
    for editor in [copy here.gus, copy here.supervisor] {
      expect edit_gate(editor, here.creek, gate => gate.companies.clear()) fails e
        and e.message == "Valley Power has to stay listed. It has a padlock in the latest record."
    }
  })
}

test "a company stays listed if its padlock is recorded while someone takes it off" {
  play(() => {
    here = unlisted_creek()
    cut_off_power(here)
    saved = here.supervisor.send(Server.gates.details(here.creek))
    taking_off = Server.gates.update(here.creek, Edit.of(saved, Details { ..saved, companies: [] }))
    simulate(only: [], () => {
      statuses = tasks.map_index(2, i => {
        if i == 0 { return here.supervisor.post_call(taking_off).status() }
        here.gus.post_call(Server.records.save(here.creek, 2, row_of_both(here.power()), ""))
          .status()
      })

      expect statuses[1] == 200
      record_chain(here.gus, here.creek, landowner_alone())
      expect here.supervisor.send(Server.visits.list())[0].gate.locked_out == ["Valley Power"]
    })
  })
}

fn is_fixed(tab: BrowserTab, company: Str) -> Bool {
  tab.is_checked(company) and tab.is_disabled(company)
}

test "a box that can't be unticked is fixed, with the reason, and the rest can be edited"
    with test_tabs {
  play(() => {
    here = unlisted_creek()
    record_chain(here.gus, here.creek, row_of_both(here.power()))
    address: Text = "/gates/{here.creek}/edit"
    (office, field) = (here.supervisor.open_tab(address), here.gus.open_tab(address))
    for tab in [office, field] {
      expect is_fixed(tab, "Valley Power") and tab.is_enabled("Pipeline Crew")
      expect tab.texts(css(".company small")) == ["It has a padlock in the latest record."]
    }

    record_chain(here.gus, here.creek, landowner_alone())
    expect becomes_true(15s, () => office.is_enabled("Valley Power"))
    expect becomes_true(
      15s,
      () => field.texts(css(".company small"))
        == ["Only a supervisor can take a company off a recorded gate."],
    )
    expect is_fixed(field, "Valley Power")
    field.click("Pipeline Crew")
    expect field.is_enabled("Pipeline Crew")
    field.click("Save")
    expect listed(here).sorted() == [copy here.power_id, copy here.crew_id].sorted()

    office.reload()
    office.click("Valley Power")
    office.click("Save")
    expect listed(here) == [copy here.crew_id]
  })
}

test "a box that was unticked is ticked again when someone records that company's padlock"
    with test_tabs {
  play(() => {
    here = unlisted_creek()
    edit_gate(here.gus, here.creek, gate => gate.companies.push(copy here.power_id))
    tab = here.gus.open_tab("/gates/{here.creek}/edit")
    tab.click("Valley Power")
    tab.type("Name", "Ford")
    expect not tab.is_checked("Valley Power")
    record_chain(here.supervisor, here.creek, row_of_both(here.power()))
    expect becomes_true(15s, () => is_fixed(tab, "Valley Power"))
    tab.click("Save")
    expect tab.texts(css("h1")) == ["Ford"] and listed(here) == [copy here.power_id]
  })
}

test "an open form follows other people's changes to the list, and doesn't undo them"
    with test_tabs {
  play(() => {
    here = unlisted_creek()
    tab = here.gus.open_tab("/gates/{here.creek}/edit")
    cut_off_power(here)
    expect becomes_true(15s, () => is_fixed(tab, "Valley Power"))
    edit_gate(here.supervisor, here.creek, gate => gate.companies.clear())
    expect becomes_true(15s, () => tab.is_enabled("Valley Power"))
    expect not tab.is_checked("Valley Power")
    tab.type("Name", "Ford")
    tab.click("Save")
    expect tab.texts(css("h1")) == ["Ford"] and listed(here).is_empty()
  })
}
