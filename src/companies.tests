import test_tabs { css }
import server/scenarios
import ./helpers { add_company, invited, signed_in }
import ./main { play }

test "a supervisor adds and renames companies, but not to a name that's taken"
    with scenarios, test_tabs {
  play(() => {
    supervisor = signed_in("admin")
    tab = supervisor.open_tab("/companies")
    for name in ["Valley Power", "Pipeline Crew"] {
      tab.click("Add a company")
      tab.type("Name", name)
      tab.click("Save")
    }

    expect tab.texts(css(".list .grow")) == ["Pipeline Crew", "Valley Power"]
    expect supervisor.send(Server.companies.list()).map(it => it.company.paint) == [:orange, :blue]

    tab.click("Edit Valley Power")
    tab.type("Name", "pipeline  crew")
    tab.click("Save")
    expect tab.has_text(css("dialog"), "There's already a company with that name.")
    tab.type("Name", "Basin Power")
    tab.click("Save")
    expect tab.texts(css(".list .grow")) == ["Basin Power", "Pipeline Crew"]
  })
}

test "an agent can read the companies but not change them" with scenarios, test_tabs {
  play(() => {
    (id, (gus, _)) = (add_company(signed_in("admin"), "Valley Power"), invited("gus", :agent))
    tab = gus.open_tab("/companies")
    expect tab.is_visible("Valley Power") and tab.count(css("main button")) == 0

    (saved, other) =
      (Company { name: "Valley Power", paint: :blue }, Company { name: "X", paint: :blue })
    expect gus.send(Server.companies.add(other)) fails e and e.kind is :forbidden
    expect gus.send(Server.companies.update(id, Edit.of(saved, other))) fails e
      and e.message == "Only a supervisor can do that."
  })
}

test "a name that only differs by its kind of space, or by something invisible, is taken"
    with scenarios {
  play(() => {
    supervisor = signed_in("admin")
    _ = add_company(supervisor, "Valley Power")
    pasted = each(
      "Valley\u{a0}Power",
      "Valley\tPower",
      "Valley Power\u{200b}",
      "Valley \u{200b} Power",
      "Val\u{ad}ley Power",
    )

    expect add_company(supervisor, pasted) fails e
      and e.message == "There's already a company with that name."
    _ = add_company(supervisor, "ValleyPower")
  })
}
