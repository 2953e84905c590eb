import tasks
import test_tabs { css }
import server/scenarios { TestClient, anonymous, checkpoint }
import ./account
import ./gates
import ./helpers {
  add_gate, book_visit, edit_gate, id_of, invite, invited, mailed_code, names_on_list, signed_in,
}
import ./main { play }
import ./people
import ./reset
import ./roles { Role }
import ./visits
import ./gate_file

test "a supervisor invites an agent, demotes them, and disables them" with scenarios, test_tabs {
  play(() => {
    (office, since) = (signed_in("admin").open_tab("/"), checkpoint())
    office.click("People")
    office.click("Invite someone")
    office.type("Their name", "ann")
    office.type("Their email", "ann@example.com")
    office.type("Their role", "Land agent")
    office.click("Invite")
    anonymous().send(Server.reset.set_password(mailed_code("ann", since), "a-password"))

    ann = signed_in("ann")
    expect ann.send(Server.people.list()).size == 2
    office.click("Change ann@example.com")
    office.click("Make landowner")
    expect ann.send(Server.people.list()) fails e and e.kind is :forbidden
    office.click("Change ann@example.com")
    office.click("Disable")
    expect ann.send(Server.people.list()) fails e and e.kind is :signed_out
  })
}

test "an agent can't give a role, or change another agent or a supervisor" with scenarios {
  play(() => {
    ((ann, _), _) = (invited("ann", :agent), invited("bo", :agent))
    inviting = Server.people.invite("cy", "cy@example.com", :agent)
    expect ann.send(inviting) fails e and e.kind is :forbidden
    for person in ann.send(Server.people.list()) {
      expect ann.send(Server.people.set_disabled(person.id, true)) fails e and e.kind is :forbidden
    }
  })
}

test "a supervisor can disable another, even the first, but not themselves" with scenarios {
  play(() => {
    ((ann, ann_id), first) = (invited("ann", :supervisor), signed_in("admin"))
    ann.send(Server.people.set_disabled(id_of(ann, "admin"), true))
    expect first.send(Server.people.list()) fails e and e.kind is :signed_out
    expect ann.send(Server.people.set_disabled(ann_id, true)) fails e and e.kind is :forbidden
  })
}

test "a supervisor renames someone, and an agent can't" with scenarios, test_tabs {
  play(() => {
    (gus, gus_id) = invited("gus", :agent)
    office = signed_in("admin").open_tab("/people")
    office.click("Change admin@example.com")
    office.click("Rename")
    office.type("Their name", "Sue Adeyemi")
    office.click("Save")
    expect office.texts(css("tbody tr > :first-child")) == ["gus", "Sue Adeyemi"]
    expect gus.send(Server.people.rename(gus_id, Edit.of("gus", "hal"))) fails e
      and e.kind is :forbidden
  })
}

fn names_of_people(staff: TestClient) -> List<Text> {
  staff.send(Server.people.list()).map(person => person.name).sorted()
}

test "withdrawing an invitation ends its link, and frees its address" with scenarios, test_tabs {
  play(() => {
    (gus, _) = invited("gus", :agent)
    ((ann_id, ann_code), (_, bo_code)) = (invite(gus, "ann"), invite(gus, "bo"))
    tab = gus.open_tab("/people")
    tab.click("Change ann@example.com")
    tab.click("Withdraw invitation")
    expect tab.texts(css("tbody tr > :first-child")) == ["bo", "gus", "Supervisor"]
    expect anonymous().send(Server.reset.set_password(ann_code, "a-password")) fails e
      and e.code == "bad-link"
    expect add_gate(gus, "Creek", 9, ann_id) fails e
      and e.message == "That landowner no longer has an account."

    anonymous().send(Server.reset.set_password(bo_code, "a-password"))
    expect invited("ann").1 != ann_id
  })
}

test "an invitation can be withdrawn once its person's gates have gone to others" with scenarios {
  play(() => {
    (supervisor, (_, bo_id)) = (signed_in("admin"), invited("bo"))
    (ann_id, _) = invite(supervisor, "ann")
    (creek, ridge) =
      (add_gate(supervisor, "Creek", 9, ann_id), add_gate(supervisor, "Ridge", 10, ann_id))
    supervisor.send(Server.gates.set_retired(ridge, true))
    for id in [creek, ridge] {
      expect supervisor.send(Server.people.withdraw(ann_id)) fails e
        and e.message == "Give their gates to someone else first."
      expect names_of_people(supervisor) == ["Supervisor", "ann", "bo"]
      edit_gate(supervisor, id, gate => { gate.landowner_id = copy bo_id })
    }

    supervisor.send(Server.people.withdraw(ann_id))
    expect names_of_people(supervisor) == ["Supervisor", "bo"]
  })
}

test "withdrawing an agent's invitation takes a supervisor, and hands back just their visits"
    with scenarios {
  play(() => {
    (supervisor, (gus, gus_id)) = (signed_in("admin"), invited("gus", :agent))
    (hal_id, _) = invite(supervisor, "hal", :agent)
    book_visit(supervisor, add_gate(supervisor, "Creek", 9, none), hal_id)
    book_visit(supervisor, add_gate(supervisor, "Ridge", 10, none), gus_id)
    expect gus.send(Server.people.withdraw(hal_id)) fails e and e.kind is :forbidden
    supervisor.send(Server.people.withdraw(hal_id))
    expect supervisor.send(Server.visits.list()).map(stop => stop.booking?.agent_id)
      == [none, some(gus_id)]
  })
}

test "someone who has accepted can't be withdrawn" with scenarios {
  play(() => {
    (ann, ann_id) = invited("ann")
    expect signed_in("admin").send(Server.people.withdraw(ann_id)) fails e and e.code == "in_use"
    expect ann.send(Server.account.me()).name == "ann"
  })
}

test "a withdrawal races with an acceptance or a new gate, and exactly one succeeds"
    with scenarios {
  play(() => {
    supervisor = signed_in("admin")
    (ann_id, code) = invite(supervisor, "ann")
    is_accepting = each(true, false)
    details = gates.Details { name: "Creek", milepost: 9, landowner_id: copy ann_id }
    simulate(only: [], () => {
      succeeded = tasks.map_index(2, i => {
        reply = if i == 0 {
          supervisor.post_call(Server.people.withdraw(ann_id))
        } else if is_accepting {
          anonymous().post_call(Server.reset.set_password(code, "a-password"))
        } else {
          supervisor.post_call(Server.gates.add(details))
        }

        reply.status() == 200
      })

      expect succeeded[0] != succeeded[1]
      expect names_of_people(supervisor).has("ann") == succeeded[1]
    })
  })
}

test "inviting someone again replaces their link, and a supervisor's their name, until they accept"
    with scenarios {
  play(() => {
    (gus, _) = invited("gus", :agent)
    ((ann_id, first_code), since) = (invite(gus, "ann"), checkpoint())
    (inviter, name) = each((copy gus, "ann"), (signed_in("admin"), "Ann Keller"))
    inviter.send(Server.people.invite(name, "ann@example.com", :landowner))
    expect anonymous().send(Server.reset.set_password(first_code, "a-password")) fails e
      and e.code == "bad-link"
    anonymous().send(Server.reset.set_password(mailed_code("ann", since), "a-password"))
    expect gus.send(Server.people.invite("Amy", "ann@example.com", :landowner)) fails e
      and e.code == "taken"
    expect id_of(gus, "ann") == ann_id
      and names_of_people(gus) == [Text(name), "Supervisor", "gus"].sorted()
  })
}

test "an agent can't rename a landowner by inviting them again" with scenarios {
  play(() => {
    (gus, _) = invited("gus", :agent)
    (ann_id, code) = invite(gus, "ann")
    creek = add_gate(gus, "Creek", 9, ann_id)
    expect gus.send(Server.people.invite("Bo", "ann@example.com", :landowner)) fails e
      and e.message == "They've been invited as ann. Only a supervisor can change that name."
    expect gus.send(Server.gate_file.show(creek)).landowner == "ann"
    anonymous().send(Server.reset.set_password(code, "a-password"))
  })
}

test "a second invitation is refused if its role differs, and changes nothing"
    with scenarios, test_tabs {
  play(() => {
    supervisor = signed_in("admin")
    (hal_id, code) = invite(supervisor, "hal", :agent)
    book_visit(supervisor, add_gate(supervisor, "Creek", 9, none), hal_id)
    tab = supervisor.open_tab("/people")
    tab.click("Invite someone")
    tab.type("Their name", "Hal Berg")
    tab.type("Their email", "hal@example.com")
    tab.click("Invite")
    expect tab.is_visible("They're already a land agent, and an invitation can't change that.")

    anonymous().send(Server.reset.set_password(code, "a-password"))
    expect names_on_list(signed_in("hal")) == ["Creek"]
    expect names_of_people(supervisor) == ["Supervisor", "hal"]
  })
}

test "inviting an agent again as an agent replaces their link, and keeps their visits"
    with scenarios {
  play(() => {
    supervisor = signed_in("admin")
    (hal_id, first_code) = invite(supervisor, "hal", :agent)
    book_visit(supervisor, add_gate(supervisor, "Creek", 9, none), hal_id)
    (_, code) = invite(supervisor, "hal", :agent)
    expect anonymous().send(Server.reset.set_password(first_code, "a-password")) fails e
      and e.code == "bad-link"
    anonymous().send(Server.reset.set_password(code, "a-password"))
    expect names_on_list(signed_in("hal")) == ["Creek"]
  })
}

test "no invitation changes anyone's role, and one that would is told which they have"
    with scenarios {
  set_time_limit(2m)
  play(() => {
    supervisor = signed_in("admin")
    inviters = [copy supervisor, invited("gus", :agent).0]
    (role, title) = each(
      (Role.landowner, "landowner"),
      (Role.agent, "land agent"),
      (Role.supervisor, "supervisor"),
    )
    hal_id = if each(true, false) {
      invited("hal", role).1
    } else {
      invite(supervisor, "hal", role).0
    }

    if each(true, false) { supervisor.send(Server.people.set_disabled(hal_id, true)) }
    before = supervisor.send(Server.people.list())
    for i, inviter in inviters {
      for offered in Role.all {
        reply = inviter.post_call(Server.people.invite("hal", "Hal@example.com", offered))
        expect supervisor.send(Server.people.list()) == before
        may_offer = i == 0 or offered is :landowner
        expect reply.contains("already a {title},") == (may_offer and offered != role)
      }
    }
  })
}

fn can_sign_in(name: Str) -> Bool {
  anonymous().post_call(Server.account.sign_in("{name}@example.com", "a-password")).status() < 300
}

test "only a supervisor enables someone, whoever disabled them" with scenarios {
  play(() => {
    (supervisor, (gus, _), (_, ann_id)) =
      (signed_in("admin"), invited("gus", :agent), invited("ann"))
    each(copy supervisor, copy gus).send(Server.people.set_disabled(ann_id, true))
    expect gus.send(Server.people.set_disabled(ann_id, false)) fails e and e.kind is :forbidden
    expect not can_sign_in("ann")
    supervisor.send(Server.people.set_disabled(ann_id, false))
    expect can_sign_in("ann")
  })
}

test "an agent can't let a disabled invitee in by starting their invitation afresh" with scenarios {
  play(() => {
    (supervisor, (gus, _)) = (signed_in("admin"), invited("gus", :agent))
    (ann_id, _) = invite(gus, "ann")
    supervisor.send(Server.people.set_disabled(ann_id, true))
    expect gus.send(Server.people.withdraw(ann_id)) fails e and e.kind is :forbidden
    expect invite(gus, "ann") fails e and e.code == "taken"
    supervisor.send(Server.people.withdraw(ann_id))
    expect names_of_people(supervisor) == ["Supervisor", "gus"]
  })
}

test "an agent is offered \"Disable\", and only a supervisor \"Enable\"" with scenarios, test_tabs {
  play(() => {
    (gus, _) = invited("gus", :agent)
    _ = invite(gus, "ann")
    field = gus.open_tab("/people")
    field.click("Change ann@example.com")
    field.click("Disable")
    expect field.is_visible("Disabled") and not field.is_visible("Change ann@example.com")

    office = signed_in("admin").open_tab("/people")
    office.click("Change ann@example.com")
    office.click("Enable")
    expect office.is_visible("Invited")
  })
}
