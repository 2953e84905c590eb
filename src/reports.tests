import test_tabs { css }
import server/scenarios
import server/scenarios { becomes_true }
import ./main { play }
import ./setups { valley }

with scenarios

test "a landowner reports trouble, and reads the agent's answer" with test_tabs {
  play(() => {
    here = valley()
    farm = here.ann.open_tab("/gates/{here.north}")
    for text in ["My key is stiff.", "The post is rotten."] {
      farm.type("Is something wrong at this gate?", text)
      farm.click("Report trouble")
    }

    expect farm.texts(css(".report p")) == ["The post is rotten.", "My key is stiff."]
    expect farm.count(css(".report .status")) == 2 and farm.count(css(".report button")) == 0

    field = here.gus.open_tab("/gates/{here.north}")
    field.type("Answer to report 2", "We set a new one.")
    field.click("Close report 2")
    expect becomes_true(15s, () => farm.count(css(".report .status")) == 1)
    expect farm.texts(css(".report p"))
      == ["My key is stiff.", "The post is rotten.", "We set a new one."]
    expect farm.texts(css(".answer small")) == ["Gus Ortega, Mar 1, 2027"]
  })
}

test "only the staff answer a report, and only once" {
  play(() => {
    here = valley()
    here.ann.send(Server.reports.add(here.north, "My key is stiff."))
    answering = Server.reports.answer(here.north, 1, "Oiled.")
    expect here.ann.send(answering) fails e and e.kind is :forbidden
    here.gus.send(answering)
    expect here.supervisor.send(answering) fails e
      and e.message == "Gus Ortega has already answered this report."
    expect here.gus.send(Server.reports.answer(here.creek, 1, "Oiled.")) fails e
      and e.kind is :not_found
  })
}

test "a landowner can't read or add to the reports of someone else's gate" {
  play(() => {
    here = valley()
    expect here.bo.send(Server.reports.list(here.north)) fails e and e.kind is :not_found
    expect here.bo.send(Server.reports.add(here.north, "Hello")) fails e and e.kind is :not_found
  })
}

test "a gate takes ten open reports, and another once one is answered" {
  play(() => {
    here = valley()
    reporting = Server.reports.add(here.north, "Still stuck.")
    for _ in 0..10 { here.ann.send(reporting) }
    expect here.ann.send(reporting) fails e and e.message.contains("already has 10 reports")
    here.gus.send(Server.reports.answer(here.north, 4, "Oiled."))
    here.ann.send(reporting)
  })
}
