// How a company comes to be listed for a gate, and how it's taken off.
import test_tabs { css }
import server/scenarios
import server/scenarios { TestClient }
import ../share/chain { Padlock }
import ../share/passage { padlock }
import ./account { signed_in }
import ./companies { add_company }
import ./gate_file { verdicts }
import ./gates { add_gate }
import ./main { play }
import ./people { invited }
import ./records { record_chain }
import ./visits

with scenarios

// Ann's gate, which has no record and lists no company. Gus is a land agent.
data Creek { id: Text, office: TestClient, gus: TestClient, gus_id: Text, power: Text }

fn unlisted_creek() -> Creek {
  (office, (gus, gus_id)) = (signed_in("admin"), invited("gus", :agent))
  power = add_company(office, "Valley Power")
  Creek { id: add_gate(gus, "Creek", 9, invited("ann").1), office, gus, gus_id, power }
}

fn Creek.row_of_both(self) -> List<Padlock> {
  [padlock(:landowner, 0, 1), padlock(:company(@power), 1, 9)]
}

fn Creek.listed(self) -> List<Text> { @gus.send(Server.gates.details(@id)).companies }

test "a company that wasn't ticked is locked out when its padlock is cut off" with test_tabs {
  play(() => {
    creek = unlisted_creek()
    record_chain(creek.gus, creek.id, creek.row_of_both())
    expect creek.listed() == [copy creek.power]
    tab = creek.gus.open_tab("/gates/{creek.id}/record")
    tab.click("Remove padlock 2")
    tab.click("Hang in a row")
    expect tab.texts(css(".summary")) == ["Valley Power is locked out."]

    tab.click("Save record")
    expect tab.address() == "/gates/{creek.id}"
    expect tab.texts(css(".summary")) == ["Valley Power is locked out."]
    expect creek.office.send(Server.visits.list())
        .map(stop => stop.gate.reasons.map(it => it.label))
      == [["Locks someone out"]]
    tab.click("See all 2 records")
    expect tab.texts(css("li:nth-child(1) .badge")) == ["Locked out Valley Power"]

    record_chain(creek.gus, creek.id, [padlock(:landowner, 0, 9)])
    expect creek.listed() == [copy creek.power]
  })
}

test "a padlock that's tried in the editor and never saved lists nobody" with test_tabs {
  play(() => {
    creek = unlisted_creek()
    tab = creek.gus.open_tab("/gates/{creek.id}/record")
    tab.click("Add a padlock")
    tab.type("Owner of padlock 2", "Valley Power")
    expect verdicts(tab) == ["ann: Gets through", "Valley Power: Gets through"]
    tab.click("Remove padlock 2")
    tab.click("Hang in a row")
    tab.click("Save record")
    expect tab.address() == "/gates/{creek.id}" and verdicts(tab) == ["ann: Gets through"]
    expect creek.listed().is_empty()
  })
}
