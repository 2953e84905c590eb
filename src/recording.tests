// Recording a chain through the page.
import test_tabs { BrowserTab, css }
import server/scenarios
import server/scenarios { becomes_true, wait }
import ../share/chains { landowner_alone }
import ./gate_file
import ./helpers { add_gate, invited, record_chain, signed_in, verdicts }
import ./main { play }
import ./setups { valley }

with scenarios

fn summary(tab: BrowserTab) -> Text { tab.texts(css(".summary")).join("") }

test "an agent records a bypass, sees it at once, and the landowner sees it too" with test_tabs {
  play(() => {
    here = valley()
    (tab, farm) =
      (here.gus.open_tab("/gates/{here.north}"), here.ann.open_tab("/gates/{here.north}"))
    expect not farm.is_visible("Record the chain")
    tab.click("Record the chain")
    expect summary(tab) == "Every party can get through."
    tab.type("Padlock 3 joins", "Post end")
    expect summary(tab) == "Ann Keller and Valley Power are locked out."
    tab.type("Marking on padlock 3", "PC 9")
    tab.press_in("Marking on padlock 3", "enter")
    tab.type("Note", "Found like this.")
    tab.click("Save record")

    expect tab.address() == "/gates/{here.north}"
    expect becomes_true(15s, () => summary(farm) == "Ann Keller and Valley Power are locked out.")
    expect farm.is_visible("Found like this.") and farm.is_visible("PC 9")
  })
}

test "an agent mends a chain, changes its padlocks, and undoes that" with test_tabs {
  play(() => {
    here = valley()
    tab = here.gus.open_tab("/gates/{here.creek}/record")
    expect summary(tab) == "Valley Power is locked out."
    tab.click("Hang in a row")
    expect summary(tab) == "Every party can get through."
    tab.click("Remove padlock 2")
    expect summary(tab) == "The chain doesn't hold the gate shut, so anyone can get through."
    tab.click("Hang in a row")
    expect verdicts(tab)[1] == "Valley Power: Locked out: no padlock"
    tab.click("Add a padlock")
    expect tab.texts(css(".padlock .owner")) == ["Ann Keller", "Pipeline Crew", "Valley Power"]
    tab.type("Owner of padlock 1", "Unknown owner")
    expect summary(tab) == "Ann Keller is locked out."
    tab.click("Undo")
    expect summary(tab) == "Every party can get through."
    tab.type("Padlock 3 is joined to", "A new link")
    expect tab.value("Padlock 3 is joined to") == "Link 3"
  })
}

test "a first record is saved once, whatever the network does" with test_tabs {
  play(() => {
    here = valley()
    tab = here.gus.open_tab("/gates/{here.ridge}/record")
    tab.set_network(each(:ok, :lost_request(1), :lost_reply(1), :repeat(5s)))
    tab.click("Save record")
    wait(45s)
    expect tab.address() == "/gates/{here.ridge}"
    expect tab.texts(css(".padlock .owner")) == ["Landowner", "Valley Power", "Pipeline Crew"]
    expect here.gus.send(Server.gate_file.show(here.ridge)).latest?.number == 1
  })
}

test "an agent whose screen is behind is refused until they've chosen what to keep" with test_tabs {
  play(() => {
    here = valley()
    tab = here.gus.open_tab("/gates/{here.creek}/record")
    tab.click("Hang in a row")
    record_chain(here.supervisor, here.creek, landowner_alone(), "Two were cut off.")
    expect becomes_true(15s, () => tab.is_visible("Supervisor has saved a newer arrangement"))
    expect tab.texts(css(".newer .owner")) == ["Ann Keller"]

    tab.click("Save record")
    expect tab.is_visible("Supervisor has saved a newer arrangement, so yours wasn't saved.")
    expect here.ann.send(Server.gate_file.show(here.creek)).latest?.chain.size == 1

    (choice, count) = each(("Start from theirs", 1), ("Mine is how it hangs now", 3))
    tab.click(choice)
    tab.click("Save record")
    saved = here.ann.send(Server.gate_file.show(here.creek)).latest else never
    expect (saved.number, saved.author, saved.chain.size) == (4, "Gus Ortega", count)
  })
}

test "an agent who undoes \"Start from theirs\" is refused again" with test_tabs {
  play(() => {
    here = valley()
    tab = here.gus.open_tab("/gates/{here.north}/record")
    record_chain(here.supervisor, here.north, landowner_alone(), "Two were cut off.")
    expect becomes_true(15s, () => tab.is_visible("Start from theirs"))
    tab.click("Start from theirs")
    tab.click("Undo")
    tab.click("Save record")
    expect here.ann.send(Server.gate_file.show(here.north)).reasons == [:locked_out]
    expect tab.is_visible("Supervisor has saved a newer arrangement, so yours wasn't saved.")
  })
}

type EditorStep = change_chain | another_saves | start_from_theirs | keep_mine | undo
type EditorSteps = List<EditorStep> where it.size <= 10

// What's in the editor: a chain, known by its first marking, and the newest record that the agent
// has taken into account in it.
data Attempt { marking: Text, knows_of: Int }

test "whatever an agent does in the editor, they only save over a record that they've allowed for" (
  steps: EditorSteps,
) with test_tabs {
  set_time_limit(2m)
  play(() => {
    (supervisor, (gus, _)) = (signed_in("admin"), invited("gus", :agent))
    id = add_gate(supervisor, "Creek", 9, none)
    var latest = Attempt { marking: "First", knows_of: 1 }
    record_chain(supervisor, id, landowner_alone(latest.marking))
    tab = gus.open_tab("/gates/{id}/record")

    var shown = copy latest, earlier = List<Attempt>()
    for i, step in steps {
      match step {
        :change_chain => {
          tab.type("Marking on padlock 1", "Mine {i}")
          tab.focus("Note")
          earlier.push(copy shown)
          shown.marking = "Mine {i}"
        }
        :another_saves => {
          latest = Attempt { marking: "Theirs {i}", knows_of: latest.knows_of + 1 }
          record_chain(supervisor, id, landowner_alone(latest.marking))
          wait(5s)
        }
        :start_from_theirs | :keep_mine => if shown.knows_of < latest.knows_of {
          tab.click(
            if step is :keep_mine { "Mine is how it hangs now" } else { "Start from theirs" }
          )
          earlier.push(copy shown)
          shown.knows_of = latest.knows_of
          if step is :start_from_theirs { shown.marking = latest.marking }
        }
        :undo => if earlier.pop() is some(attempt) {
          tab.click("Undo")
          shown = attempt
        }
      }

      expect tab.value("Marking on padlock 1") == shown.marking
      expect tab.is_visible("Start from theirs") == (shown.knows_of < latest.knows_of)
    }

    tab.click("Save record")
    expect supervisor.send(Server.gate_file.show(id)).latest.map(it => (it.number, it.chain))
      == if shown.knows_of == latest.knows_of {
        (latest.knows_of + 1, landowner_alone(shown.marking))
      } else {
        (latest.knows_of, landowner_alone(latest.marking))
      }
  })
}

test "an agent who has only written a note is asked before leaving it" with test_tabs {
  play(() => {
    here = valley()
    tab = here.gus.open_tab("/gates/{here.north}/record")
    tab.type("Note", "The post is rotten.")
    tab.click("Visits")
    expect tab.browser_messages().size == 1
    expect tab.value("Note") == "The post is rotten."

    tab.click("Save record")
    tab.click("Visits")
    expect tab.address() == "/visits" and tab.browser_messages().size == 1
  })
}
