// The form that puts a gate off, and the button that opens it.
import calls
import icons { Icon }
import time
import widgets/dialog
import ../../src/access { OpenReport }
import ../../src/deferrals { KnownTrouble }
import ../../src/register { ListedGate }
import ../../src/rows { DeferralReason }
import ../../src/visits { Stop }
import ./layout { Field }

// The server refuses to put a gate off over any of these that the supervisor hasn't been shown.
type Trouble = stands_open | report(OpenReport)

fn trouble_at(stop: Stop) -> List<Trouble> {
  reports = stop.open_reports.map(it => Trouble.report(it))
  if stop.gate.reasons.has(:standing_open) { [Trouble.stands_open] + reports } else { reports }
}

fn as_known(shown: [Trouble]) -> KnownTrouble {
  KnownTrouble {
    reports: shown.filter_map(it => if it is :report(report) { some(report.number) } else { none }),
    stands_open: shown.has(:stands_open),
  }
}

// This is drawn even while it's closed, so that `decision` hears of a booking made before it opens.
pub view PutOffForm(stop: Stop) {
  live gate = stop.gate
  live decision = calls.deciding_on(stop.booking)
  var is_open = false
  var listed = List<Trouble>()  // what the list showed when the form was opened
  var news = List<Trouble>()    // what has come since, which the form shows after a refusal

  fn open() {
    @listed = trouble_at(stop)
    @news = []
    @is_open = true
  }

  action put_off(until: time.Date, reason: DeferralReason) {
    skip if running

    known = as_known(@listed + @news)
    await Server.deferrals.put_off(@gate.id, @decision.seen, known, until, reason) catch refusal {
      if refusal.code is some("new_trouble" | "changed_elsewhere") { await fetch_news() }
      fail refusal
    }

    @is_open = false
  }

  // This asks the server, since the screen may not have heard yet.
  fn fetch_news() {
    stops = await Server.visits.list()
    latest = stops.first_where(it => it.gate.id == @gate.id) else return
    @news = trouble_at(latest).filter(it => not @listed.has(it))
  }

  <PutOffButton gate={@gate} on.press={open()}/>
  if @is_open {
    <dialog.Dialog aria-label="Put a gate off" on.close={@is_open = false}>
      <form on.submit={put_off(form)}>
        <h2>"Put off {@gate.name}"</h2>
        if stop.booking is some(booking) { <p>"This cancels {booking.agent}'s visit."</p> }
        <Field label="Until" name="until" type="date" required/>
        <Field label="Reason" name="reason" placeholder="The landowner sees this too" required/>
        if not @news.is_empty() { <NewTrouble news={@news}/> }
        <footer>
          <button class="primary">"Put off"</button>
          <button type="button" on.click={@is_open = false}>"Close"</button>
        </footer>
      </form>
    </dialog.Dialog>
  }
}

view PutOffButton(gate: ListedGate, on.press) {
  has_to_stay = gate.reasons.has(:locked_out)

  <div class="row">
    <button
      class="ghost"
      aria-label="Put off {gate.name}"
      disabled={has_to_stay}
      on.click={on.press()}
    >
      <Icon name={icons.calendar_clock}/>"Put off"
    </button>
    if has_to_stay {
      <small class="muted">"It can't be put off while it locks someone out."</small>
    }
  </div>
}

view NewTrouble(news: [Trouble]) {
  <div class="news alert warning" role="status">
    <strong>"New since you opened this form"</strong>
    for i, trouble in news key i {
      match trouble {
        :stands_open => <p>"This gate isn't held shut."</p>
        :report(report) => <blockquote class="written">{report.text}</blockquote>
      }
    }
  </div>
}
