// One gate, with its chain as it was last recorded.
import calls
import icons { Icon }
import locale
import widgets/dialog
import ../../share/reasons
import ../../share/reasons { Reason }
import ../../share/supplies
import ../../src/account
import ../../src/account { Me }
import ../../src/arrangements { Arrangement }
import ../../src/deferrals
import ../../src/gate_file { GateFile }
import ../../src/gates
import ../../src/reports
import ./chain_explorer { ChainExplorer }
import ./gate_reports { GateReports }
import ./layout { Shell }
import ./repair_plan { RepairPlan }
import ./summary { ChainAlert }
import ./wording

view GateScreen(id: Text) at "/gates/{id}" in Shell {
  live gate = await Server.gate_file.show(id)
  live listed = await Server.reports.list(id)
  live me = await Server.account.me()

  <title>{@gate.name}</title>
  <main class="flow">
    <header>
      <hgroup>
        <h1>{@gate.name}</h1>
        <p>{wording.place(@gate.milepost, @gate.landowner)}</p>
      </hgroup>
      if @me.is_staff { <GateButtons gate={@gate} me={@me}/> }
    </header>
    <Notices gate={@gate} is_staff={@me.is_staff}/>
    <DeferralNotice gate={@gate} may_bring_back={@me.is_supervisor}/>
    if @gate.latest is some(latest) {
      <ChainExplorer padlocks={latest.chain} needed={latest.parties}/>
      if reasons.call_for_repair(@gate.reasons) {
        <RepairPlan gate_id={id} latest={latest} is_staff={@me.is_staff}/>
      }
    } else {
      <p class="empty">"A land agent hasn't recorded this gate's chain yet."</p>
    }
    <div class="columns">
      <section>
        if @gate.latest is some(latest) { <LastRecord id={id} latest={latest}/> }
        <h2>"Directions"</h2>
        if @gate.directions.is_blank() {
          <p class="muted">"None have been written."</p>
        } else {
          <p class="written">{@gate.directions}</p>
        }
      </section>
      <section>
        <GateReports
          id={id}
          listed={@listed}
          may_report={not @gate.is_retired}
          may_answer={@me.is_staff}
        />
      </section>
    </div>
  </main>
}

view GateButtons(gate: GateFile, me: Me) {
  action retire() {
    skip if running

    detail = "It keeps its history, but will no longer be listed for visits. You can put it back in use later."
    if await dialog.confirm("Retire {gate.name}?", detail: detail, accept: "Retire gate") {
      await Server.gates.set_retired(gate.id, true)
    }
  }

  if me.is_supervisor and gate.is_retired {
    <button on.click={await Server.gates.set_retired(gate.id, false)}>"Put back in use"</button>
  } else if me.is_supervisor {
    <button class="ghost" on.click={retire()}><Icon name={icons.archive}/>"Retire"</button>
  }
  <a class="button ghost" href="/gates/{gate.id}/edit"><Icon name={icons.pencil}/>"Edit details"</a>
  if not gate.is_retired {
    <a class="button primary" href="/gates/{gate.id}/record">
      <Icon name={icons.link}/>"Record the chain"
    </a>
  }
}

view Notices(gate: GateFile, is_staff: Bool) {
  if gate.is_retired {
    <p class="alert notice">
      <Icon name={icons.archive}/><span>"This gate has been retired."</span>
    </p>
  } else if gate.latest is some(latest) {
    <ChainAlert padlocks={latest.chain} needed={latest.parties}/>
  }

  unknown_count = gate.latest?.chain.count(padlock => padlock.owner is :unknown) else 0

  for reason in gate.reasons {
    text = caution(reason, unknown_count) else continue
    <p class="alert notice warning"><Icon name={icons.circle_alert}/><span>{text}</span></p>
  }
  if gate.booking is some(booking) {
    <p class="alert notice">
      <Icon name={icons.calendar_check}/>
      <span class="visit">
        <span>"{booking.agent} is due to visit by {locale.date(booking.due)}."</span>
        if landowners_part(gate, is_staff) is some(part) { " " <strong>{part}</strong> }
      </span>
    </p>
  }
}

view DeferralNotice(gate: GateFile, may_bring_back: Bool) {
  live decision = calls.deciding_on(gate.put_off)

  if gate.put_off is some(deferral) {
    <p class="alert notice">
      <Icon name={icons.calendar_clock}/>
      <span class="written grow">
        "Put off until {locale.date(deferral.until)}: {deferral.reason}"
      </span>
      if may_bring_back {
        <button class="small" on.click={await Server.deferrals.bring_back(gate.id, @decision.seen)}>
          "Bring back"
        </button>
      }
    </p>
  }
}

// What the gate's plan needs from its landowner, who is the only reader that isn't on the staff.
fn landowners_part(gate: GateFile, is_staff: Bool) -> Text? {
  if not reasons.call_for_repair(gate.reasons) { return none }
  latest = try gate.latest
  needed = try supplies.for_chain(latest.chain, latest.parties)
  if needed.keys.first_where(party => party.owner is :landowner) is some(landowner) {
    return if is_staff { "{landowner.name}'s key is needed." } else { "Your key is needed." }
  }

  landowner = try needed.new_padlocks.first_where(party => party.owner is :landowner)
  if is_staff {
    "A new padlock from {landowner.name} is needed."
  } else {
    "A new padlock of yours is needed."
  }
}

// The rest of the screen already makes the other reasons plain.
fn caution(reason: Reason, unknown_count: Int) -> Text? {
  match reason {
    :reported => "Trouble has been reported, so the chain may not hang as it's drawn here."
    :unknown_padlock if unknown_count == 1 => "Nobody knows who owns one of these padlocks."
    :unknown_padlock => "Nobody knows who owns {unknown_count} of these padlocks."
    :overdue => "This chain hasn't been looked at for a year, so it may have changed."
    :locked_out | :standing_open | :never_recorded => none
  }
}

view LastRecord(id: Str, latest: Arrangement) {
  <h2>"Last recorded"</h2>
  <p>"{locale.moment_date(latest.at)}, by {latest.author}"</p>
  if not latest.note.is_blank() { <blockquote class="written">{latest.note}</blockquote> }
  if latest.number > 1 {
    <p><a href="/gates/{id}/history">"See all {latest.number} records"</a></p>
  }
}
