// Long chains on a phone. Only `stet test --browser` has a layout to measure.
import test_tabs { browser_only, css }
import server/scenarios
import ../share/chains { padlock }
import ./helpers { record_chain }
import ./main { play }
import ./setups { crowded_gate, valley }

with scenarios

test "a long chain is drawn where it can scroll, and a short one isn't" with test_tabs {
  play(() => {
    here = valley()
    expect here.gus.open_tab("/gates/{here.creek}").count(css(".long")) == 0
    tab = here.gus.open_tab("/gates/{crowded_gate(here)}")
    expect tab.count(css(".repair-plan .long .padlock")) == 20
    tab.click("Record as planned")
    expect tab.count(css("figure .long .padlock")) == 20
  })
}

test "a landowner's picture of a long chain still opens its gate" with test_tabs {
  play(() => {
    here = valley()
    id = crowded_gate(here)
    record_chain(here.gus, id, List.filled_by(5, i => padlock(:landowner, i, i + 1)))
    tab = here.ann.open_tab("/")
    tab.click(css(".long"))
    expect tab.address() == "/gates/{id}"
  })
}

test "20 padlocks in a row can be read on a phone, with no button over them" with test_tabs {
  browser_only()
  play(() => {
    here = valley()
    id = crowded_gate(here)
    tab = here.gus.open_tab("/gates/{id}")
    tab.resize(390, 800)
    screen = each("plan", "editor", "gate", "history")
    if screen != "plan" { tab.click("Record as planned") }
    if screen == "gate" or screen == "history" { tab.click("Save record") }
    if screen == "history" { tab.click("See all 2 records") }

    names = tab.bounding_boxes(css(".long .owner"))
    expect names.size == 20 and names.all(name => name.height >= 13.0)
    for i in 1..names.size { expect not names[i - 1].overlaps(names[i]) }
    expect tab.overflows_horizontally(css(".long")) and not tab.overflows_horizontally(css("html"))
    for picture in tab.bounding_boxes(css(".chain-scroller")) {
      expect not tab.bounding_boxes(css("main :is(button, .button)"))
        .any(button => button.overlaps(picture))
    }
  })
}
