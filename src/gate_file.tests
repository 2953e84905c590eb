import test_tabs { css }
import server/scenarios
import ../share/chain { Chain, Owner }
import ../share/chains { gate_end, padlock, post_end }
import ../share/rehang
import ./helpers { add_company, add_gate, edit_gate, invited, record_chain, signed_in, verdicts }
import ./main { play }
import ./reports
import ./setups { valley }

test "a gate's page shows who is bypassed, and the route that does it" with scenarios, test_tabs {
  play(() => {
    here = valley()
    tab = here.ann.open_tab("/gates/{here.creek}")
    expect verdicts(tab) == [
      "Ann Keller: Gets through",
      "Valley Power: Locked out: bypassed",
      "Pipeline Crew: Gets through",
    ]
    expect tab.texts(css(".padlock.open .owner")) == ["Valley Power"]
    expect tab.texts(css(".padlock.holding .owner")) == ["Ann Keller", "Pipeline Crew"]
    expect tab.texts(css(".ring.holding text")) == ["1"]
    expect tab.count(css(".leads.open .lead")) == 2 and tab.count(css(".leads.holding .lead")) == 4

    // The open padlock is one lane down, halfway between the first and second columns.
    expect tab.attribute(css(".padlock.open > g"), "transform") == "translate(234 128)"
    expect tab.is_visible(
      "When Valley Power takes off their padlock, the gate is still held by Ann Keller and Pipeline Crew, along the red chain."
    )
    expect tab.is_visible("Mar 1, 2027, by Gus Ortega") and not tab.is_visible("Edit details")

    tab.click(css(".key", showing: "Ann Keller"))
    expect tab.texts(css(".padlock.open .owner")) == ["Ann Keller"]
    expect tab.count(css(".holding")) == 0
    expect tab.has_text(css("figcaption"), "the chain parts and the gate opens")
  })
}

test "a company that's added to a gate is locked out until it hangs a padlock"
    with scenarios, test_tabs {
  play(() => {
    here = valley()
    fiber = add_company(here.supervisor, "County Fiber")
    edit_gate(here.gus, here.north, gate => gate.companies.push(fiber))
    tab = here.gus.open_tab("/gates/{here.north}")
    expect verdicts(tab).last() == "County Fiber: Locked out: no padlock"
    tab.click(css(".key", showing: "County Fiber"))
    expect tab.count(css(".padlock.holding")) == 3
    tab.visit("/")
    expect tab.texts(css("tbody .badge"))[0] == "Locks out County Fiber"
  })
}

test "someone else's gate is the same as none, and an unrecorded one has no verdicts"
    with scenarios, test_tabs {
  play(() => {
    here = valley()
    expect here.bo.open_tab("/gates/{here.creek}").is_visible("There's no such gate.")
    tab = here.gus.open_tab("/gates/{here.ridge}")
    expect tab.is_visible("A land agent hasn't recorded this gate's chain yet.")
    expect verdicts(tab).is_empty()
  })
}

test "a faulty gate shows its plan, with any padlock that it lacks" with scenarios, test_tabs {
  play(() => {
    here = valley()
    expect not here.ann.open_tab("/gates/{here.north}").is_visible("Repair plan")
    fiber = add_company(here.supervisor, "County Fiber")
    edit_gate(here.gus, here.creek, gate => gate.companies.push(fiber))
    tab = here.ann.open_tab("/gates/{here.creek}")
    expect tab.has_text(css(".bring"), "a new padlock from County Fiber")
    expect tab.texts(css(".yard .owner"))
      == ["Ann Keller", "Valley Power", "Pipeline Crew", "County Fiber"]
    expect tab.texts(css(".yard .ring text")) == ["1", "2", "3"]
      and tab.count(css(".yard .holding")) == 0
  })
}

test "a gate warns of a report and an unknown padlock, which its plan leaves out"
    with scenarios, test_tabs {
  play(() => {
    here = valley()
    record_chain(here.gus, here.wash, [
      padlock(:landowner, post_end, gate_end),
      padlock(:unknown, post_end, gate_end),
    ])
    here.bo.send(Server.reports.add(here.wash, "Whose lock is that?"))
    tab = here.bo.open_tab("/gates/{here.wash}")
    expect tab.texts(css(".alert")) == [
      "Bo Lindqvist and Pipeline Crew are locked out.",
      "Trouble has been reported, so the chain may not hang as it's drawn here.",
      "Nobody knows who owns one of these padlocks.",
    ]
    expect tab.texts(css(".yard .owner")) == ["Bo Lindqvist", "Pipeline Crew"]
  })
}

test "a gate's page, its history and both lists name the same parties as locked out"
    with scenarios, test_tabs {
  play(() => {
    here = valley()
    record_chain(here.gus, here.north, [
      padlock(:unknown, post_end, gate_end),
      padlock(:landowner, post_end, gate_end),
    ])
    everyone = "Ann Keller, Valley Power, and Pipeline Crew"
    tab = here.supervisor.open_tab("/gates/{here.north}")
    expect tab.texts(css(".summary.danger")) == ["{everyone} are locked out."]
    expect tab.texts(css(".bring")) == [
      "Bring Ann Keller's key, a new padlock from Valley Power, a new padlock from Pipeline Crew, 2 spare links, and bolt cutters.",
    ]

    tab.visit("/gates/{here.north}/history")
    expect tab.texts(css(".outcome"))
      == ["{everyone} are locked out.", "Every party can get through."]
    for list in ["/", "/visits"] {
      tab.visit(list)
      expect tab.texts(css(".badge.danger"))[0] == "Locks out {everyone}"
    }
  })
}

test "a gate that stands open isn't shown as sound, and is given a plan" with scenarios, test_tabs {
  play(() => {
    here = valley()
    tab = here.bo.open_tab("/gates/{here.wash}")
    expect tab.texts(css(".summary.danger"))
      == ["The chain doesn't hold the gate shut, so anyone can get through."]
    expect tab.texts(css(".bring")) == ["Bring Pipeline Crew's key."]
    expect tab.texts(css(".yard .ring text")) == ["1"]
  })
}

const too_many = "This gate needs more than 20 padlocks, which is more than can be recorded."

fn row_of(owners: [Owner]) -> Chain {
  rehang.in_a_row(owners.map(owner => padlock(owner, post_end, gate_end)))
}

test "a gate that needs more than 20 padlocks says so, in place of the row"
    with scenarios, test_tabs {
  play(() => {
    (supervisor, (ann, ann_id)) = (signed_in("admin"), invited("ann"))
    id = add_gate(supervisor, "Creek", 9, ann_id, [add_company(supervisor, "Valley Power")])
    record_chain(supervisor, id, row_of(List.filled(20, Owner.landowner)))
    tab = ann.open_tab("/gates/{id}")
    expect tab.texts(css(".summary")) == ["Valley Power is locked out."]
    expect tab.is_visible(too_many) and tab.count(css(".yard")) == 0
  })
}

test "every faulty gate shows either a plan, or why it has none" with scenarios, test_tabs {
  set_time_limit(2m)
  play(() => {
    supervisor = signed_in("admin")
    companies = ["Power", "Crew"].map(name => add_company(supervisor, name))
    (known, unknown) = each((1, 0), (18, 0), (18, 2), (19, 0), (19, 1), (20, 0))
    for lacking in 0..=2 {
      id = add_gate(supervisor, "Creek", 9, none, companies[..lacking])
      loose = List.filled(known, padlock(:landowner, post_end, post_end))
      record_chain(
        supervisor,
        id,
        loose + List.filled(unknown, padlock(:unknown, post_end, gate_end)),
      )
      tab = supervisor.open_tab("/gates/{id}")
      fits = known + lacking <= 20
      expect tab.is_visible("Repair plan") and tab.is_visible(too_many) == not fits
      expect tab.count(css(".yard .owner")) == if fits { known + lacking } else { 0 }
    }
  })
}

test "a gate with three unknown padlocks says how many" with scenarios, test_tabs {
  play(() => {
    here = valley()
    record_chain(here.gus, here.north, row_of([:landowner, :unknown, :unknown, :unknown]))
    expect here.ann.open_tab("/gates/{here.north}").texts(css(".warning"))
      == ["Nobody knows who owns 3 of these padlocks."]
  })
}

test "the warning counts the unknown padlocks, however many there are" with scenarios, test_tabs {
  set_time_limit(2m)
  play(() => {
    supervisor = signed_in("admin")
    id = add_gate(supervisor, "Creek", 9, none)
    tab = supervisor.open_tab("/")
    for count in 0..=20 {
      owners = List.filled_by(20, i => if i < count { Owner.unknown } else { Owner.landowner })
      record_chain(supervisor, id, row_of(owners))
      tab.visit("/gates/{id}")
      expected: List<Text> = match count {
        0 => []
        1 => ["Nobody knows who owns one of these padlocks."]
        else => ["Nobody knows who owns {count} of these padlocks."]
      }

      expect tab.texts(css(".warning")) == expected
    }
  })
}
