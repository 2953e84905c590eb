import tasks
import server/scenarios
import server/scenarios { kill, move_clock, start, wait }
import ../share/chains { landowner_alone, padlock, post_end, row_of_both, with_stranger }
import ./gate_file
import ./gates
import ./helpers {
  add_company, book_visit, bring_gate_back, day, edit_gate, names_on_list, put_off_until,
  record_chain, shown_deferral, signed_in, wait_until,
}
import ./main { play }
import ./records
import ./register
import ./reports
import ./setups { farms, valley, whole_list }
import ./visits

with scenarios

test "a gate that's put off leaves the lists, loses its booking and takes no new one" {
  play(() => {
    here = farms()
    for id in [here.wash[..], here.ridge[..]] { book_visit(here.supervisor, id, here.gus_id) }
    before = here.bo.send(Server.gate_file.show(here.wash))
    put_off_until(here.supervisor, here.wash, "2027-04-01", "Chain is off for sowing")
    expect names_on_list(here.supervisor) == ["Mill race", "Ridge road"]
    expect names_on_list(here.gus) == ["Ridge road"]
    expect here.bo.send(Server.gate_file.show(here.wash)) == gate_file.GateFile {
      ..before,
      booking: none,
      put_off: ShownDeferral { until: day("2027-04-01"), reason: "Chain is off for sowing" },
    }

    expect book_visit(here.supervisor, here.wash, here.gus_id) fails e
      and e.message == "This gate has been put off, so bring it back first."
  })
}

test "a day that's too near or too far is refused, and the booking stays" {
  play(() => {
    here = farms()
    book_visit(here.supervisor, here.ridge, here.gus_id)
    for until in ["0000-01-01", "2027-02-28", "2027-03-01", "2027-08-29", "9999-12-31"] {
      expect put_off_until(here.supervisor, here.ridge, until) fails e
        and e.message == "Choose a day 1 to 180 days from today, which is 2027-03-01 in UTC."
    }

    expect names_on_list(here.supervisor) == whole_list
      and names_on_list(here.gus) == ["Ridge road"]
  })
}

test "the days are counted by UTC" {
  play(() => {
    here = farms()
    wait(14h + 58m)
    expect put_off_until(here.supervisor, here.ridge, "2027-08-29") fails e and e.kind is :invalid
    put_off_until(here.supervisor, here.wash, "2027-03-02")
    wait(2m)
    expect put_off_until(here.supervisor, here.ridge, "2027-03-02") fails e and e.kind is :invalid
    put_off_until(here.supervisor, here.ridge, "2027-08-29")
    expect names_on_list(here.supervisor) == ["Dry wash", "Mill race"]
  })
}

test "the server refuses a reason that's blank or too long, whatever the page sends" {
  play(() => {
    here = farms()
    good = here.supervisor.new_call(
      Server.deferrals.put_off(
        here.ridge,
        Seen.of(none),
        KnownTrouble {},
        day("2027-03-02"),
        "REASON",
      )
    )
    for reason in ["", "   ", "\u{a0}\u{3000}", "x".repeat(201)] {
      expect here.supervisor.post(good.path, good.body.replace("REASON", reason)).status() == 400
    }

    expect names_on_list(here.supervisor) == whole_list
    expect here.supervisor.post(good.path, good.body).status() == 200
  })
}

test "the nearest and the farthest day are accepted, but only once" {
  play(() => {
    here = farms()
    (until, length) = each(("2027-03-02", 1), ("2027-08-28", 200))
    reason = "é".repeat(length)
    put_off_until(here.supervisor, here.ridge, until, reason)
    expect put_off_until(here.supervisor, here.ridge, "2027-04-01") fails e
      and e.message == "This gate has already been put off."
    expect shown_deferral(here.ann, here.ridge) == ShownDeferral { until: day(until), reason }
  })
}

test "a gate that needs no visit can't be put off" {
  play(() => {
    here = farms()
    here.supervisor.send(Server.gates.set_retired(here.mill, true))
    for id in [here.north[..], here.mill[..]] {
      expect put_off_until(here.supervisor, id, "2027-03-15") fails e
        and e.message == "This gate no longer needs a visit."
    }
  })
}

test "a gate that locks a party out can't be put off" {
  play(() => {
    here = valley()
    book_visit(here.supervisor, here.creek, here.gus_id)
    expect put_off_until(here.supervisor, here.creek, "2027-03-15") fails e
      and e.message == "This gate locks someone out, so it has to stay on the list."
    expect names_on_list(here.gus) == ["Creek crossing"]
  })
}

test "an agent or a landowner can't put a gate off, or bring one back" {
  play(() => {
    here = farms()
    put_off_until(here.supervisor, here.ridge, "2027-03-15")
    for client in [copy here.gus, copy here.ann] {
      expect put_off_until(client, here.mill, "2027-03-15") fails e and e.kind is :forbidden
      expect bring_gate_back(client, here.ridge) fails e and e.kind is :forbidden
    }

    expect names_on_list(here.supervisor) == ["Dry wash", "Mill race"]
  })
}

test "when two put a gate off as a third books it, just one of them succeeds" {
  play(() => {
    here = farms()
    days = [day("2027-03-15"), day("2027-04-01")]
    simulate(only: [], () => {
      statuses = tasks.map_index(
        3,
        i => here.supervisor.post_call(
          if i < 2 {
            Server.deferrals.put_off(
              here.mill,
              Seen.of(none),
              KnownTrouble {},
              days[i],
              "Track flooded",
            )
          } else {
            Server.visits.book(here.mill, Seen.of(none), here.gus_id, days[0])
          }
        ).status(),
      )

      expect statuses.count(it => it == 200) == 1
      file = here.ann.send(Server.gate_file.show(here.mill))
      expect (file.booking is not none) == (statuses[2] == 200)
      expect file.put_off?.until == days.get(statuses.find(200) else never)
    })
  })
}

test "trouble that races a press is never put off unread" {
  play(() => {
    here = farms()
    putting_off = Server.deferrals.put_off(
      here.mill,
      Seen.of(none),
      KnownTrouble {},
      day("2027-08-01"),
      "Flood",
    )
    simulate(only: [], () => {
      statuses = tasks.map_index(3, i => match i {
        0 => here.supervisor.post_call(putting_off).status()
        1 => here.ann.post_call(Server.reports.add(here.mill, "Chain cut")).status()
        else => here.gus.post_call(Server.records.save(here.mill, 1, [], "")).status()
      })

      expect statuses is [200 | 400, 200, 200]
      expect names_on_list(here.supervisor) == ["Mill race", "Dry wash", "Ridge road"]
    })
  })
}

// ## Coming back

test "a gate comes back when its day begins in UTC, even after a restart" {
  play(() => {
    here = farms()
    put_off_until(here.supervisor, here.mill, "2027-03-15")
    kill()
    start([])
    wait_until("2027-03-14T23:59:00Z")
    supervisor = signed_in("admin")
    expect names_on_list(supervisor) == ["Dry wash", "Ridge road"]
    wait_until("2027-03-15T00:00:00Z")
    expect names_on_list(supervisor) == whole_list and shown_deferral(supervisor, here.mill) is none

    wait(1m)
    move_clock(-1h)
    expect names_on_list(supervisor) == whole_list
  })
}

test "a gate whose day came while the server was down can be booked, or put off again" {
  play(() => {
    here = farms()
    for id in [here.wash[..], here.mill[..]] { put_off_until(here.supervisor, id, "2027-03-02") }
    kill()
    wait(24h)
    start([])
    book_visit(here.supervisor, here.wash, here.gus_id)
    put_off_until(here.supervisor, here.mill, "2027-03-03")
    wait(1h)
    expect names_on_list(here.supervisor) == ["Dry wash", "Ridge road"]
  })
}

test "a supervisor brings a gate back, unless it has been put off afresh since they looked" {
  play(() => {
    here = farms()
    book_visit(here.supervisor, here.wash, here.gus_id)
    put_off_until(here.supervisor, here.wash, "2027-04-01")
    seen = Seen.of(shown_deferral(here.supervisor, here.wash))
    here.supervisor.send(Server.deferrals.bring_back(here.wash, seen))
    expect names_on_list(here.supervisor) == whole_list and names_on_list(here.gus).is_empty()

    put_off_until(here.supervisor, here.wash, "2027-05-01")
    expect here.supervisor.send(Server.deferrals.bring_back(here.wash, seen)) fails e
      and e.code == "changed_elsewhere"
  })
}

test "a record and an edit leave a gate put off, and a new report brings it back for good" {
  play(() => {
    here = farms()
    put_off_until(here.supervisor, here.mill, "2027-03-15")
    record_chain(here.gus, here.mill, with_stranger(here.power()))
    edit_gate(here.gus, here.mill, gate => { gate.directions = "Past the weir" })
    expect here.bo.send(Server.reports.add(here.mill, "Not mine")) fails e and e.kind is :not_found
    expect names_on_list(here.supervisor) == ["Dry wash", "Ridge road"]

    each(copy here.ann, copy here.gus).send(Server.reports.add(here.mill, "My key sticks"))
    expect names_on_list(here.supervisor) == whole_list
      and shown_deferral(here.ann, here.mill) is none
    here.gus.send(Server.reports.answer(here.mill, 1, "Oiled"))
    expect names_on_list(here.supervisor) == whole_list
    expect here.supervisor.send(Server.visits.list())[1].gate.reasons == [:unknown_padlock]
  })
}

test "earlier reports leave a gate put off, until the last is answered" {
  play(() => {
    here = farms()
    for text in ["Stiff", "Rusty"] { here.ann.send(Server.reports.add(here.north, text)) }
    put_off_until(here.supervisor, here.north, "2027-03-15")
    here.gus.send(Server.reports.answer(here.north, 1, "Oiled"))
    expect names_on_list(here.supervisor) == whole_list
      and shown_deferral(here.ann, here.north) is not none
    here.gus.send(Server.reports.answer(here.north, 2, "Oiled"))
    expect shown_deferral(here.ann, here.north) is none
  })
}

test "a gate that has been put right isn't put off when it next goes wrong" {
  play(() => {
    here = farms()
    put_off_until(here.supervisor, here.ridge, "2027-06-01")
    record_chain(here.gus, here.ridge, row_of_both(here.power()))
    expect shown_deferral(here.ann, here.ridge) is none
    expect not here.gus.send(Server.register.list()).any(gate => gate.is_put_off)
    wait(24h)
    record_chain(here.gus, here.ridge, with_stranger(here.power()))
    expect names_on_list(here.supervisor) == ["Dry wash", "Ridge road", "Mill race"]
  })
}

test "a gate that's retired and put back in use isn't put off" {
  play(() => {
    here = farms()
    put_off_until(here.supervisor, here.mill, "2027-06-01")
    for is_retired in [true, false] {
      here.supervisor.send(Server.gates.set_retired(here.mill, is_retired))
      expect shown_deferral(here.ann, here.mill) is none
    }

    expect names_on_list(here.supervisor) == whole_list
  })
}

test "a record or an edit that locks a party out brings the gate back for good" {
  play(() => {
    here = farms()
    put_off_until(here.supervisor, here.mill, "2027-06-01")
    by_record = each(true, false)
    if by_record {
      record_chain(here.gus, here.mill, landowner_alone())
    } else {
      water = add_company(here.supervisor, "Water Board")
      edit_gate(here.gus, here.mill, gate => gate.companies.push(water))
    }

    expect names_on_list(here.supervisor) == ["Mill race", "Dry wash", "Ridge road"]
    if by_record {
      record_chain(here.gus, here.mill, with_stranger(here.power()))
    } else {
      edit_gate(here.supervisor, here.mill, gate => gate.companies.truncate(1))
    }

    expect names_on_list(here.supervisor) == whole_list
      and shown_deferral(here.ann, here.mill) is none
  })
}

test "a record that newly leaves a gate open brings it back for good" {
  play(() => {
    here = farms()
    book_visit(here.supervisor, here.mill, here.gus_id)
    for id in [here.mill[..], here.ridge[..]] { put_off_until(here.supervisor, id, "2027-08-01") }
    record_chain(here.gus, here.mill, [])
    expect names_on_list(here.supervisor) == ["Mill race", "Dry wash"]
    expect names_on_list(here.gus).is_empty() and shown_deferral(here.ann, here.mill) is none
    expect here.ann.send(Server.register.list()).filter(it => it.is_put_off).map(it => it.name)
      == ["Ridge road"]

    record_chain(here.gus, here.ridge, [padlock(:landowner, post_end, 1)])
    expect names_on_list(here.supervisor) == ["Ridge road", "Mill race", "Dry wash"]
    record_chain(here.gus, here.mill, with_stranger(here.power()))
    expect names_on_list(here.supervisor) == ["Ridge road", "Dry wash", "Mill race"]
  })
}

test "a report that's refused as one too many doesn't bring a gate back, and the next one does" {
  play(() => {
    here = farms()
    reporting = Server.reports.add(here.north, "Still stuck")
    for _ in 0..10 { here.ann.send(reporting) }
    put_off_until(here.supervisor, here.north, "2027-08-01")
    expect here.ann.send(reporting) fails e
      and e.message == "This gate already has 10 reports waiting for an answer."
    here.gus.send(Server.reports.answer(here.north, 1, "Oiled"))
    expect names_on_list(here.supervisor) == whole_list
    here.ann.send(reporting)
    expect names_on_list(here.supervisor)
      == ["Dry wash", "North pasture", "Mill race", "Ridge road"]
  })
}
