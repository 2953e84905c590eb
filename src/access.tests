import calls { Edit, Seen }
import server/access_test { Customer }
import server/request_search
import server/scenarios { anonymous }
import server/two_worlds
import ../share/chains { gate_end, landowner_alone, padlock, post_end }
import ./helpers {
  add_company, add_gate, book_visit, bring_gate_back, edit_gate, id_of, invite, invited,
  put_off_until, record_chain, signed_in,
}
import ./main { play }
import ./people
import ./reports
import ./visits

// This fails if a user can see or change what's another's, or use what's only for staff. It finds
// each export by itself, so it covers any that are added later.
test "each route keeps users apart" with scenarios {
  set_time_limit(5m)
  access_test.run(play, set_up_users, [
    :shared("/_calls/account/join"),
    :shared("/_calls/reset/*"),
  ])
}

// The test above lets a `:shared` route send anything. This one plays a scene twice, changing only
// a secret, and fails if any route then sends an outsider something different.
test "only staff can tell what a member's email address is" with scenarios {
  set_time_limit(5m)
  two_worlds.run(play, worlds => {
    (admin, (bo, _)) = (signed_in("admin"), invited("bo"))
    _ = worlds.secretly_either(
      owner: admin,
      outsiders: [copy bo, anonymous()],
      () => admin.post_call(Server.people.invite("Ann", "ann@example.com", :landowner)),
      () => admin.post_call(Server.people.invite("Ann", "amy@example.com", :landowner)),
    )

    for outsider in [bo, anonymous()] {
      _ = outsider.post_call(Server.visits.cancel("", Seen.of(none)))
    }
  })
}

test "a landowner can't tell that a neighbor has a gate, or what happens there" with scenarios {
  set_time_limit(5m)
  two_worlds.run(play, worlds => {
    (supervisor, (ann, ann_id), (bo, bo_id)) = (signed_in("admin"), invited("ann"), invited("bo"))
    record_chain(supervisor, add_gate(supervisor, "Orchard", 2, bo_id), landowner_alone())
    creek = add_gate(supervisor, "Creek", 1, ann_id)
    _ = worlds.secretly(owner: supervisor, outsiders: [copy bo, anonymous()], () => {
      put_off_until(supervisor, add_gate(supervisor, "Ridge", 3, ann_id), "2027-04-01", "Secret")
      record_chain(supervisor, creek, [padlock(:unknown, post_end, gate_end)], "Secret")
      book_visit(supervisor, creek, id_of(supervisor, "admin"))
      _ = supervisor.send(Server.people.rename(ann_id, Edit.of("ann", "Ann Keller")))
      ann.post_call(Server.reports.add(creek, "Stuck"))
    })

    for outsider in [bo, anonymous()] {
      _ = outsider.post_call(Server.visits.cancel(creek, Seen.of(none)))
    }
  })
}

test "no request breaks a rule or panics" (seed: request_search.Seed) with scenarios {
  set_time_limit(10m)
  request_search.run(play, seed, set_up_users)
}

// An agent's list says what they may use, so that a route that's added later is refused too.
const only_for_supervisors = """
  /_calls/people/* /_calls/companies/* /_calls/visits/* /_calls/gates/set_retired /_calls/deferrals/*
  except /_calls/people/list
  /_calls/people/invite /_calls/people/withdraw /_calls/people/set_disabled /_calls/companies/list
  /_calls/visits/list
  """

// This is called for each of two landowners, on one server.
fn set_up_users(name: Str) -> Customer {
  ((landowner, landowner_id), signed_out, supervisor) =
    (invited(name), invited("old-{name}").0, signed_in("admin"))
  expect signed_out.post("/_calls/sign_out", "").status() == 204
  ((agent, agent_id), (leaver, leaver_id)) =
    (invited("agent-{name}", :agent), invited("left-{name}", :agent))
  company = add_company(supervisor, "{name} power")
  gate = add_gate(agent, "{name} gate", 1, landowner_id, [copy company])
  record_chain(agent, gate, [padlock(:company(company), post_end, gate_end)], "{name} note")
  landowner.send(Server.reports.add(gate, "{name} trouble"))
  book_visit(supervisor, gate, agent_id)

  // The search seldom gets these to succeed by itself.
  edit_gate(agent, gate, details => { details.directions = "{name} track" })
  ford = add_gate(agent, "{name} ford", 2, landowner_id)
  landowner.send(Server.reports.add(ford, "{name} washout"))
  put_off_until(supervisor, ford, "2027-03-15", "{name} crop")
  bring_gate_back(supervisor, ford)
  put_off_until(supervisor, ford, "2027-04-01", "{name} flood")
  _ = invite(supervisor, "waiting-{name}")
  (spare_id, _) = invite(supervisor, "spare-{name}")
  supervisor.send(Server.people.set_role(spare_id, :agent))
  supervisor.send(Server.people.withdraw(spare_id))
  Customer {
    people: [landowner],
    staff: [copy supervisor, copy agent],  // They may see every landowner's gates.
    staff_only: [
      "/_calls/people/*", "/_calls/companies/*", "/_calls/gates/*", "/_calls/records/*",
      "/_calls/reports/answer", "/_calls/visits/*", "/_calls/deferrals/*",
    ],
    refused: [(signed_out, "/_calls/account/me"), (agent, only_for_supervisors)],
    leavers: [(leaver, supervisor.new_call(Server.people.set_disabled(leaver_id, true)))],
  }
}
