// What the tests of several features do, as the page would. `Server.FILE.NAME(…)` makes a call. A
// client's `send` sends it and returns the result, or fails as it would on the page, and
// `post_call` returns the whole reply.
import calls { Edit, Seen }
import test_tabs { BrowserTab, css }
import time
import server/scenarios {
  Checkpoint, TestClient, anonymous, as_user, becomes_true, checkpoint, last_as_reply, wait,
}
import ../share/chain { Chain }
import ../share/parties { Paint }
import ./account
import ./companies { Company }
import ./deferrals { KnownTrouble, ShownDeferral }
import ./gate_file
import ./gates { Details }
import ./people
import ./records
import ./reports
import ./reset
import ./roles { Role }
import ./rows { Milepost }
import ./visits

// ## People

// Ann Keller's is ann@example.com.
fn address_of(name: Str) -> Text { "{name.cut(' ').0.lower_ascii()}@example.com" }

// The settings in `play` add a supervisor, who is `signed_in("admin")`.
pub fn signed_in(name: Str) -> TestClient {
  signing_in = Server.account.sign_in(address_of(name), "a-password")
  as_user(name).with_login(anonymous().post_call(signing_in))
}

pub fn sign_in_by_form(tab: BrowserTab, name: Str, password: Str) {
  tab.type("Email", address_of(name))
  tab.type("Password", password)
  tab.click("Sign in")
}

// Invites someone who doesn't accept yet. Returns their account's id, and the code in their link.
pub fn invite(staff: TestClient, name: Str, role: Role = :landowner) -> (Text, Text) {
  since = checkpoint()
  staff.send(Server.people.invite(name, address_of(name), role))
  (id_of(staff, name), mailed_code(name, since))
}

// Returns someone who has accepted the supervisor's invitation, and their account's id.
pub fn invited(name: Str, role: Role = :landowner) -> (TestClient, Text) {
  (id, code) = invite(signed_in("admin"), name, role)
  anonymous().send(Server.reset.set_password(code, "a-password"))
  (signed_in(name), id)
}

pub fn id_of(staff: TestClient, name: Str) -> Text {
  everyone = staff.send(Server.people.list())
  copy (everyone.first_where(it => it.email == address_of(name)) else panic("not listed")).id
}

// The newest mail to them starts with a link that ends in this code.
pub fn mailed_code(name: Str, since: Checkpoint) -> Text {
  to_them: Text = "MAIL {address_of(name)}"
  expect becomes_true(20s, () => not since.outgoing_calls(to_them).is_empty())
  link = copy last_as_reply(since.outgoing_calls(to_them)).body.lines()[0]
  Text(link.cut('#').1 else panic("it has no code"))
}

// ## Gates

pub fn add_company(supervisor: TestClient, name: Str, paint: Paint = :blue) -> Text {
  supervisor.send(Server.companies.add(Company { name, paint }))
}

pub fn add_gate(
  staff: TestClient,
  name: Str,
  milepost: Milepost,
  landowner_id: Text?,
  companies: List<Text> = [],
) -> Text {
  staff.send(Server.gates.add(Details { name, milepost, landowner_id, companies }))
}

pub fn edit_gate(staff: TestClient, id: Str, make_edit: fn(edit Details)) {
  saved = staff.send(Server.gates.details(id))
  var changed = copy saved
  make_edit(edit changed)
  _ = staff.send(Server.gates.update(id, Edit.of(saved, changed)))
}

// Records a chain as someone who has just looked at the gate would.
pub fn record_chain(staff: TestClient, id: Str, chain: Chain, note: Str = "") {
  follows = staff.send(Server.gate_file.show(id)).latest?.number else 0
  staff.send(Server.records.save(id, follows, chain, note))
}

// ## Visits

pub fn book_visit(supervisor: TestClient, id: Str, agent_id: Str) {
  supervisor.send(Server.visits.book(id, Seen.of(none), agent_id, day("2027-03-03")))
}

pub fn names_on_list(staff: TestClient) -> List<Text> {
  staff.send(Server.visits.list()).map(stop => stop.gate.name)
}

// Puts a gate off as someone who has just looked at it would.
pub fn put_off_until(client: TestClient, id: Str, until: Str, reason: Str = "Track flooded") {
  file = client.send(Server.gate_file.show(id))
  known = KnownTrouble {
    reports: client.send(Server.reports.list(id)).map(report => report.number),
    stands_open: file.reasons.has(:standing_open),
  }

  client.send(Server.deferrals.put_off(id, Seen.of(file.booking), known, day(until), reason))
}

pub fn bring_gate_back(client: TestClient, id: Str) {
  client.send(Server.deferrals.bring_back(id, Seen.of(shown_deferral(client, id))))
}

pub fn shown_deferral(viewer: TestClient, id: Str) -> ShownDeferral? {
  viewer.send(Server.gate_file.show(id)).put_off
}

// ## Time

pub fn day(text: Str) -> time.Date { time.Date.parse(text) else panic("it isn't a date") }

pub fn wait_until(moment: Str) {
  wait((time.parse(moment) else panic("it isn't a time")) - Clock.now())
}

// ## Reading a gate's page

// Each party's name, and how they fare.
pub fn verdicts(tab: BrowserTab) -> List<Text> {
  (names, labels) = (tab.texts(css(".key strong")), tab.texts(css(".key small")))
  List.filled_by(names.size, i => "{names[i]}: {labels[i]}")
}

// What to bring, and then each step.
pub fn plan_on(tab: BrowserTab) -> List<Text> { tab.texts(css(".bring, .steps li")) }
