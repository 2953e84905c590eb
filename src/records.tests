import tasks
import server/scenarios { TestClient, kill, start }
import ../share/chains { gate_end, landowner_alone, padlock, post_end }
import ./arrangements { Arrangement }
import ./gate_file
import ./helpers { add_gate, invited, record_chain, signed_in }
import ./main { play }

fn latest(viewer: TestClient, id: Str) -> Arrangement {
  viewer.send(Server.gate_file.show(id)).latest else panic("it hasn't been recorded")
}

test "an update is refused if someone has saved a newer arrangement" with scenarios {
  play(() => {
    ((gus, _), (hal, _)) = (invited("gus", :agent), invited("hal", :agent))
    id = add_gate(gus, "Creek", 9, none)
    gus.send(Server.records.save(id, 0, landowner_alone("A"), ""))
    hal.send(Server.records.save(id, 1, landowner_alone("B"), "Rehung"))
    for follows in [-1, 0, 1, 3, Int.max_value()] {
      expect gus.send(Server.records.save(id, follows, landowner_alone("C"), "")) fails e
        and e.message == "hal has saved a newer arrangement, so yours wasn't saved."
    }

    saved = latest(gus, id)
    expect (saved.number, saved.chain, saved.note, saved.author)
      == (2, landowner_alone("B"), "Rehung", "hal")
  })
}

test "it's refused even if the chain has since been put back as it was" with scenarios {
  play(() => {
    supervisor = signed_in("admin")
    id = add_gate(supervisor, "Creek", 9, none)
    for marking in ["A", "B", "A"] { record_chain(supervisor, id, landowner_alone(marking)) }
    expect supervisor.send(Server.records.save(id, 1, landowner_alone("C"), "")) fails e
      and e.code == "newer_arrangement"
  })
}

test "a record at one gate doesn't get in the way of another's" with scenarios {
  play(() => {
    supervisor = signed_in("admin")
    for id in [add_gate(supervisor, "Creek", 9, none), add_gate(supervisor, "Ridge", 10, none)] {
      supervisor.send(Server.records.save(id, 0, landowner_alone("A"), ""))
      expect latest(supervisor, id).number == 1
    }
  })
}

test "of four agents who save at once, exactly one succeeds" with scenarios {
  play(() => {
    names = ["gus", "hal", "ida", "jo"]
    agents = names.map(name => invited(name, :agent).0)
    id = add_gate(agents[0], "Creek", 9, none)
    simulate(only: [], () => {
      replies = tasks.map_index(agents.size, i => {
        agents[i].post_call(Server.records.save(id, 0, landowner_alone(names[i]), ""))
      })

      expect replies.count(reply => reply.status() == 200) == 1
      winner = names[replies.find_where(reply => reply.status() == 200) else never]
      expect latest(agents[0], id).chain == landowner_alone(winner)
    })
  })
}

test "a record is saved once, even if the server crashes or its disk fails" with scenarios {
  play(() => {
    supervisor = signed_in("admin")
    id = add_gate(supervisor, "Creek", 9, none)
    same_call = supervisor.with_header("idempotency-key", "first-record")
    _ = simulate(() => same_call.post_call(Server.records.save(id, 0, landowner_alone("A"), "")))
    same_call.send(Server.records.save(id, 0, landowner_alone("A"), ""))
    kill()
    start([])
    expect latest(supervisor, id).number == 1
      and latest(supervisor, id).chain == landowner_alone("A")
  })
}

test "a landowner can't record a chain, and nobody can record a made-up company" with scenarios {
  play(() => {
    (supervisor, (ann, ann_id)) = (signed_in("admin"), invited("ann"))
    id = add_gate(supervisor, "Creek", 9, ann_id)
    expect record_chain(ann, id, landowner_alone("A")) fails e and e.kind is :forbidden
    expect record_chain(supervisor, id, [padlock(:company("nobody"), post_end, gate_end)]) fails e
      and e.message == "Choose each padlock's owner from the list."
    expect supervisor.send(Server.records.save("made-up", 0, [], "")) fails e
      and e.kind is :not_found
  })
}
