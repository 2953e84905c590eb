// The gates that need a visit. A supervisor gets them all, and an agent those that are booked for
// them.
import calls
import icons { Icon }
import locale
import time
import widgets/dialog
import ../../src/access { OpenReport }
import ../../src/account
import ../../src/bookings { Booking }
import ../../src/deferrals { KnownTrouble }
import ../../src/people { Person }
import ../../src/register
import ../../src/rows { DeferralReason }
import ../../src/visits { Stop }
import ./layout { Field, Shell }
import ./packing_list { PackingList }
import ./status { StatusBadges }
import ./wording

view VisitsScreen() at "/visits" in Shell {
  live stops = await Server.visits.list()
  live me = await Server.account.me()
  live everyone = await Server.people.list()
  live agents = @everyone.filter(person => person.role is not :landowner and not person.is_disabled)
  var today = locale.local_date(Clock.now()) else time.date(Clock.now())

  task follow_the_date {
    loop {
      await sleep(10m)
      @today = locale.local_date(Clock.now()) else time.date(Clock.now())
    }
  }

  <title>"Visits"</title>
  <main class="flow">
    <hgroup>
      <h1>
        if @me.is_supervisor { "Gates that need a visit" } else { "Your visits" }
      </h1>
      if not @stops.is_empty() { <p>{tally(@stops)}</p> }
    </hgroup>
    if @stops.is_empty() {
      <p class="empty">
        <Icon name={icons.circle_check}/>
        if @me.is_supervisor { <NoGatesLeft/> } else { "No visits are booked for you." }
      </p>
    }
    if not @me.is_supervisor { <PackingList stops={@stops}/> }
    <ol class="stops">
      for stop in @stops key stop.gate.id {
        <StopCard stop={stop} agents={@agents} today={@today} may_book={@me.is_supervisor}/>
      }
    </ol>
  </main>
}

view NoGatesLeft() {
  live gates = Server.register.list()

  if @gates is some(gates) {
    if gates.any(gate => gate.is_put_off) {
      "No gate needs a visit, apart from those that are put off."
    } else {
      "No gate needs a visit."
    }
  }
}

fn tally(stops: [Stop]) -> Text {
  gates = "{stops.size.with_noun("gate", "gates")}, with the most urgent first."
  unbooked = stops.count(stop => stop.booking is none)
  if unbooked == 0 { gates } else { "{gates} Nobody is booked for {unbooked} of them." }
}

view StopCard(stop: Stop, agents: [Person], today: time.Date, may_book: Bool) {
  live gate = stop.gate
  live decision = calls.deciding_on(stop.booking)
  var is_booking = false

  action book(agent_id: Text, due: time.Date) {
    skip if running

    await Server.visits.book(@gate.id, @decision.seen, agent_id, due)
    @is_booking = false
  }

  <li class="card">
    <div class="stack grow">
      <hgroup>
        <h2><a href="/gates/{@gate.id}">{@gate.name}</a></h2>
        <p>{wording.place(@gate.milepost, @gate.landowner)}</p>
      </hgroup>
      <StatusBadges gate={@gate}/>
      if stop.supplies is some(supplies) {
        <p class="supplies">
          <Icon name={icons.key_round}/><span class="bring written">{wording.bring(supplies)}</span>
        </p>
      }
      for report in stop.open_reports { <blockquote class="written">{report.text}</blockquote> }
      if not stop.directions.is_blank() {
        <p class="directions muted">
          <Icon name={icons.signpost}/><span class="written">{stop.directions}</span>
        </p>
      }
    </div>
    <div class="booking">
      if stop.booking is some(booking) {
        <p>
          <strong>{booking.agent}</strong>
          <span class.danger={booking.due < today}>{due_text(booking.due, today)}</span>
        </p>
      }
      <div class="row">
        if not may_book {
          <a class="button" href="/gates/{@gate.id}/record">"Record the chain"</a>
        } else if stop.booking is none {
          <button aria-label="Book a visit to {@gate.name}" on.click={@is_booking = true}>
            <Icon name={icons.calendar_plus}/>"Book a visit"
          </button>
        } else {
          <button aria-label="Change the visit to {@gate.name}" on.click={@is_booking = true}>
            "Change"
          </button>
          <button
            class="ghost"
            aria-label="Cancel the visit to {@gate.name}"
            on.click={await Server.visits.cancel(@gate.id, @decision.seen)}
          >
            "Cancel visit"
          </button>
        }
      </div>
      if may_book { <PutOffButton stop={stop}/> }
    </div>
    if @is_booking {
      <dialog.Dialog aria-label="Book a visit" on.close={@is_booking = false}>
        <form on.submit={book(form)}>
          <h2>"Visit {@gate.name}"</h2>
          <BookingFields booking={stop.booking} agents={agents} today={today}/>
          <footer>
            <button class="primary">"Book"</button>
            <button type="button" on.click={@is_booking = false}>"Close"</button>
          </footer>
        </form>
      </dialog.Dialog>
    }
  </li>
}

// Trouble that the list didn't show when a "Put off" form was opened.
data News { reports: List<OpenReport> = [], stands_open: Bool = false }

fn news_at(stop: Stop, listed: KnownTrouble) -> News {
  News {
    reports: stop.open_reports.filter(report => not listed.reports.has(report.number)),
    stands_open: stop.gate.reasons.has(:standing_open) and not listed.stands_open,
  }
}

view PutOffButton(stop: Stop) {
  live gate = stop.gate
  live has_to_stay = @gate.reasons.has(:locked_out)
  live decision = calls.deciding_on(stop.booking)
  var is_asking = false
  var listed = KnownTrouble {}
  var news = News {}

  // The server is told of just what the list showed and what the form shows.
  live known = KnownTrouble {
    reports: @listed.reports + @news.reports.map(report => report.number),
    stands_open: @listed.stands_open or @news.stands_open,
  }

  fn open_form() {
    @listed = KnownTrouble {
      reports: stop.open_reports.map(report => report.number),
      stands_open: @gate.reasons.has(:standing_open),
    }

    @news = News {}
    @is_asking = true
  }

  action put_off(until: time.Date, reason: DeferralReason) {
    skip if running

    await Server.deferrals.put_off(@gate.id, @decision.seen, @known, until, reason) catch refusal {
      if refusal.code is some("new_trouble" | "changed_elsewhere") {
        stops = await Server.visits.list()  // This screen may not have heard yet.
        if stops.first_where(it => it.gate.id == @gate.id) is some(latest) {
          @news = news_at(latest, @listed)
        }
      }

      fail refusal
    }

    @is_asking = false
  }

  <div class="row">
    <button
      class="ghost"
      aria-label="Put off {@gate.name}"
      disabled={@has_to_stay}
      on.click={open_form()}
    >
      <Icon name={icons.calendar_clock}/>"Put off"
    </button>
    if @has_to_stay {
      <small class="muted">"It can't be put off while it locks someone out."</small>
    }
  </div>
  if @is_asking {
    <dialog.Dialog aria-label="Put a gate off" on.close={@is_asking = false}>
      <form on.submit={put_off(form)}>
        <h2>"Put off {@gate.name}"</h2>
        if stop.booking is some(booking) { <p>"This cancels {booking.agent}'s visit."</p> }
        <Field label="Until" name="until" type="date" required/>
        <Field label="Reason" name="reason" placeholder="The landowner sees this too" required/>
        if @news.stands_open or not @news.reports.is_empty() { <NewTrouble news={@news}/> }
        <footer>
          <button class="primary">"Put off"</button>
          <button type="button" on.click={@is_asking = false}>"Close"</button>
        </footer>
      </form>
    </dialog.Dialog>
  }
}

view NewTrouble(news: News) {
  <div class="news alert warning" role="status">
    <strong>"New since you opened this form"</strong>
    if news.stands_open { <p>"This gate isn't held shut."</p> }
    for report in news.reports { <blockquote class="written">{report.text}</blockquote> }
  </div>
}

fn due_text(due: time.Date, today: time.Date) -> Text {
  if due < today { "Late: was due {locale.date(due)}" } else { "Due {locale.date(due)}" }
}

view BookingFields(booking: Booking?, agents: [Person], today: time.Date) {
  <label>
    "Who goes"
    <select name="agent_id" value={booking?.agent_id else ""} required>
      <option value="">"Choose an agent"</option>
      for agent in agents { <option value={agent.id}>{agent.name}</option> }
    </select>
  </label>
  <Field
    label="By"
    name="due"
    type="date"
    value={booking?.due else today.plus_days(7) else today}
    required
  />
}
