// Owners' names in the drawings. Only `stet test --browser` has a layout to measure.
import test_tabs { BrowserTab, css }
import server/scenarios
import ../share/passage { padlock }
import ./companies { add_company }
import ./deferrals { farms }
import ./main { play }
import ./records { record_chain }

with scenarios

test "two companies whose names begin alike are told apart in every drawing" with test_tabs {
  play(() => {
    here = farms()
    names: List<Text> = ["Ann", "Northern Illinois Gas", "Northern Illinois Power"]
    (gas, power) =
      (add_company(here.office, names[1], :blue), add_company(here.office, names[2], :blue))
    record_chain(here.gus, here.ridge, [
      padlock(:landowner, 0, 1),
      padlock(:company(gas), 1, 9),
      padlock(:company(power), 1, 2),
    ])

    tab = here.gus.open_tab("/gates/{here.ridge}")
    expect owners_in(tab, "figure") == names
    expect owners_in(tab, ".remedy") == names + ["Valley Power"]
    for screen in ["record", "history"] {
      tab.visit("/gates/{here.ridge}/{screen}")
      expect owners_in(tab, "main") == names
    }

    expect owners_in(here.ann.open_tab("/"), "li:nth-child(2)") == names
  })
}

fn owners_in(tab: BrowserTab, part: Str) -> List<Text> { tab.texts(css("{part} .owner")) }
