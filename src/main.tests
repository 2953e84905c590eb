// Scenes run the real main on a simulated network, disk and clock.
import test_tabs { css, open_tab }
import server/scenarios
import ./helpers { plan_on, sign_in_by_form }
import ./setups { valley }  // so that stet eval has it

// Starts the server and runs a scene. Put any settings that the server needs here, as in "LIMIT=5".
pub fn play(scene: fn()) {
  settings: [Str] = [
    "ADMIN_EMAIL=admin@example.com",
    "ADMIN_PASSWORD=a-password",
    "SMTP={scenarios.mail_relay_address("smtp")}",
    "MAIL_FROM=app@example.com",
    "SITE_URL=https://app.example",
  ]

  scenarios.run(main, settings: settings, scene)
}

test "the example in README.md runs as shown" with scenarios, test_tabs {
  play(() => {
    tab = open_tab("/")
    sign_in_by_form(tab, "admin", "a-password")
    tab.click("Companies")
    companies = ["Pipeline Crew", "Valley Power"]
    for name in companies {
      tab.click("Add a company")
      tab.type("Name", name)
      tab.click("Save")
    }

    tab.click("Gates")
    tab.click("Register a gate")
    tab.type("Name", "Creek crossing")
    tab.type("Milepost", "5")
    for name in companies { tab.click(name) }
    tab.click("Register")
    tab.click("Record the chain")
    expect tab.texts(css(".padlock .owner")) == ["Landowner", "Pipeline Crew", "Valley Power"]
    expect tab.value("Padlock 3 joins") == "Link 2"
    tab.type("Padlock 3 joins", "Link 1")
    tab.click("Save record")

    expect tab.texts(css(".summary, figcaption")) == [
      "Pipeline Crew is locked out.",
      "When Pipeline Crew takes off their padlock, the gate is still held by Landowner and Valley Power, along the red chain.",
    ]
    expect plan_on(tab) == [
      "Bring Valley Power's key.",
      "Move Valley Power's padlock from link 1–gate end to link 2–gate end.",
    ]
    tab.click("Visits")
    expect tab.texts(css(".stops :is(h2, .badge, .bring)"))
      == ["Creek crossing", "Locks out Pipeline Crew", "Bring Valley Power's key."]
  })
}
