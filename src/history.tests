import test_tabs { css }
import server/scenarios
import server/scenarios { TestClient }
import ../share/chain { Chain, Owner, Padlock }
import ../share/chains { gate_end, landowner_alone, padlock, post_end, row_of_both }
import ./helpers { add_company, add_gate, edit_gate, invited, record_chain, signed_in, verdicts }
import ./main { play }
import ./setups { farms, valley }

with scenarios

test "the history says which record locked someone out, and which let them back in" with test_tabs {
  play(() => {
    here = valley()
    office = here.supervisor.open_tab("/gates/{here.creek}/record")
    office.click("Save record")
    office.click("Record the chain")
    office.click("Hang in a row")
    office.click("Save record")

    tab = here.ann.open_tab("/gates/{here.creek}")
    tab.click("See all 4 records")
    expect tab.texts(css(".history h2"))
      == ["4. Chain changed", "3. Checked, with no change", "2. Chain changed", "1. First recorded"]
    expect tab.texts(css("li:nth-child(1) .badge")) == ["Let Valley Power back in"]
    expect tab.texts(css("li:nth-child(3) .badge")) == ["Locked out Valley Power"]
    expect tab.count(css(".badge")) == 2
    (sound, bypassed) = ("Every party can get through.", "Valley Power is locked out.")
    expect tab.texts(css(".outcome")) == [sound, bypassed, bypassed, sound]
    expect here.bo.send(Server.history.page(here.creek, none)) fails e and e.kind is :not_found
  })
}

test "a chain hasn't changed if the same padlocks join the same points" with test_tabs {
  play(() => {
    here = farms()
    (ann, power) = (padlock(:landowner, post_end, 7), padlock(here.power(), 7, gate_end))
    chains: List<Chain> = [
      [padlock(:landowner, post_end, 1), padlock(here.power(), gate_end, 1)],
      [padlock(here.power(), 1, gate_end), padlock(:landowner, 1, post_end)],
      [copy ann, copy power],
      [copy ann, copy ann, copy power],
      [copy ann, copy power, copy power],
      [copy ann, copy power, Padlock { ..power, marking: "VP 4471" }],
      [copy ann, copy power, Padlock { ..power, marking: "VP 4471", owner: Owner.unknown }],
    ]

    for chain in chains { record_chain(here.gus, here.north, chain) }
    expect here.ann.open_tab("/gates/{here.north}/history").texts(css(".history h2")) == [
      "8. Chain changed",
      "7. Chain changed",
      "6. Chain changed",
      "5. Chain changed",
      "4. Chain changed",
      "3. Checked, with no change",
      "2. Checked, with no change",
      "1. First recorded",
    ]

    entries = here.ann.send(Server.history.page(here.north, none)).entries
    expect entries.reversed()[1..].map(it => it.arrangement.chain) == chains
  })
}

test "a company that leaves a gate stays in its history, and isn't said to be let in" {
  play(() => {
    here = valley()
    record_chain(here.gus, here.ridge, landowner_alone())
    edit_gate(here.supervisor, here.ridge, gate => gate.companies.clear())
    record_chain(here.gus, here.ridge, landowner_alone())
    entries = here.gus.send(Server.history.page(here.ridge, none)).entries
    expect entries[1].locked_out == ["Valley Power", "Pipeline Crew"]
    expect entries[0].locked_out.is_empty() and entries[0].let_back_in.is_empty()
  })
}

test "the second page starts where the first one ends" {
  play(() => {
    here = valley()
    for _ in 0..11 { record_chain(here.gus, here.north, []) }
    first =
      here.ann.send(Server.history.page(here.north, each(none, some(12), some(Int.max_value()))))
    expect first.entries.map(it => it.arrangement.number) == [12, 11, 10, 9, 8, 7, 6, 5, 4, 3]
    second = here.ann.send(Server.history.page(here.north, first.older))
    expect second.entries.map(it => it.arrangement.number) == [2, 1] and second.older is none
    expect here.ann.send(Server.history.page(here.north, Int.min_value())).entries.is_empty()
  })
}

test "a record that was saved under another landowner doesn't name anyone as that party"
    with test_tabs {
  play(() => {
    ((gus, _), (_, ann_id), (bo, bo_id)) = (invited("gus", :agent), invited("ann"), invited("bo"))
    power = add_company(signed_in("admin"), "Valley Power")
    id = add_gate(gus, "Creek", 9, ann_id, [copy power])
    row: Chain = row_of_both(:company(power))
    record_chain(gus, id, [padlock(:company(power), post_end, gate_end)])
    record_chain(gus, id, row)
    edit_gate(gus, id, gate => { gate.landowner_id = copy bo_id })
    expect verdicts(bo.open_tab("/gates/{id}"))[0] == "bo: Gets through"
    record_chain(gus, id, row)
    expect verdicts(bo.open_tab("/gates/{id}"))[0] == "bo: Gets through"

    sound = "Every party can get through."
    for viewer in [copy bo, copy gus] {
      tab = viewer.open_tab("/gates/{id}/history")
      expect tab.texts(css(".outcome")) == [sound, sound, "Earlier landowner is locked out."]
      expect tab.texts(css(".badge"))
        == ["Let Earlier landowner back in", "Locked out Earlier landowner"]
      expect tab.count(css("li:nth-child(1) .badge")) == 0
      expect tab.texts(css(".owner"))
        == ["bo", "Valley Power", "Earlier landowner", "Valley Power", "Valley Power"]
    }

    edit_gate(gus, id, gate => { gate.landowner_id = copy ann_id })
    tab = gus.open_tab("/gates/{id}/history")
    expect tab.texts(css(".outcome")) == [sound, sound, "ann is locked out."]
    expect tab.texts(css(".badge")) == ["Let ann back in", "Locked out ann"]
    expect tab.texts(css(".owner"))
      == ["Earlier landowner", "Valley Power", "ann", "Valley Power", "Valley Power"]
  })
}

test "a chain hasn't changed just because its gate has changed hands" with test_tabs {
  play(() => {
    here = farms()
    edit_gate(here.gus, here.north, gate => { gate.landowner_id = copy here.bo_id })
    record_chain(here.gus, here.north, [
      padlock(here.power(), gate_end, 1),
      padlock(:landowner, post_end, 1),
    ])

    address: Text = "/gates/{here.north}/history"
    tab = here.bo.open_tab(address)
    expect tab.texts(css(".history h2")) == ["2. Checked, with no change", "1. First recorded"]
    expect tab.count(css(".badge")) == 0
    expect tab.texts(css(".owner")) == ["Valley Power", "Bo", "Earlier landowner", "Valley Power"]
    expect here.ann.open_tab(address).is_visible("There's no such gate.")
  })
}

test "a record saved with no landowner's account names the present one" {
  play(() => {
    here = valley()
    record_chain(here.gus, here.ridge, [padlock(:unknown, post_end, gate_end)])
    edit_gate(here.gus, here.ridge, gate => { gate.landowner_id = here.bo_id })
    record_chain(here.gus, here.ridge, [padlock(:unknown, post_end, gate_end)])
    expect landowners_named(here.gus, here.ridge) == ["Bo Lindqvist", "Bo Lindqvist"]
    edit_gate(here.gus, here.ridge, gate => { gate.landowner_id = none })
    expect landowners_named(here.gus, here.ridge) == ["Earlier landowner", "Landowner"]
  })
}

fn landowners_named(viewer: TestClient, id: Str) -> List<Text> {
  entries = viewer.send(Server.history.page(id, none)).entries
  entries.map(it => parties.named(it.arrangement.parties, :landowner).name)
}
