// A landowner's gates, each with a picture of its chain.
import locale
import ../../src/gate_file
import ../../src/register { ListedGate }
import ./drawing/picture { Thumbnail }
import ./status { StatusBadges }

pub view OwnGates(gates: [ListedGate]) {
  <hgroup>
    <h1>"Your gates"</h1>
    <p>"Open one to see whose keys work, or to tell the land agents that something's wrong."</p>
  </hgroup>
  if gates.is_empty() {
    <p class="empty">"No gates are registered in your name yet. Your land agent can add them."</p>
  }
  <ul class="own-gates">
    for gate in gates { <GateCard gate={gate}/> }
  </ul>
}

view GateCard(gate: ListedGate) {
  live file = Server.gate_file.show(gate.id)

  <li class="card">
    <hgroup>
      <h2><a href="/gates/{gate.id}">{gate.name}</a></h2>
      <p>
        "Mile {gate.milepost}"
        if gate.recorded_at is some(at) { " · Recorded {locale.moment_date(at)}" }
      </p>
    </hgroup>
    <StatusBadges gate={gate}/>
    if @file?.latest is some(latest) {
      <a class="picture" href="/gates/{gate.id}" tabindex="-1">
        <Thumbnail padlocks={latest.chain} needed={latest.parties}/>
      </a>
    }
  </li>
}
