// The gates that need a visit. A supervisor gets them all, and an agent those that are booked for
// them.
import calls
import icons { Icon }
import locale
import time
import widgets/dialog
import ../../src/account
import ../../src/bookings { Booking }
import ../../src/people { Person }
import ../../src/register
import ../../src/visits { Stop }
import ./layout { Field, Shell }
import ./packing_list { PackingList }
import ./put_off_form { PutOffForm }
import ./status { StatusBadges }
import ./wording

view VisitsScreen() at "/visits" in Shell {
  live stops = await Server.visits.list()
  live me = await Server.account.me()
  live everyone = await Server.people.list()
  live agents = @everyone.filter(person => person.role is not :landowner and not person.is_disabled)
  var today = locale.local_date(Clock.now()) else time.date(Clock.now())

  task follow_the_date {
    loop {
      await sleep(10m)
      @today = locale.local_date(Clock.now()) else time.date(Clock.now())
    }
  }

  <title>"Visits"</title>
  <main class="flow">
    <hgroup>
      <h1>
        if @me.is_supervisor { "Gates that need a visit" } else { "Your visits" }
      </h1>
      if not @stops.is_empty() { <p>{tally(@stops)}</p> }
    </hgroup>
    if @stops.is_empty() {
      <p class="empty">
        <Icon name={icons.circle_check}/>
        if @me.is_supervisor { <NoGatesLeft/> } else { "No visits are booked for you." }
      </p>
    }
    if not @me.is_supervisor { <PackingList stops={@stops}/> }
    <ol class="stops">
      for stop in @stops key stop.gate.id {
        <StopCard stop={stop} agents={@agents} today={@today} may_book={@me.is_supervisor}/>
      }
    </ol>
  </main>
}

view NoGatesLeft() {
  live gates = Server.register.list()

  if @gates is some(gates) {
    if gates.any(gate => gate.is_put_off) {
      "No gate needs a visit, apart from those that are put off."
    } else {
      "No gate needs a visit."
    }
  }
}

fn tally(stops: [Stop]) -> Text {
  gates = "{stops.size.with_noun("gate", "gates")}, with the most urgent first."
  unbooked = stops.count(stop => stop.booking is none)
  if unbooked == 0 { gates } else { "{gates} Nobody is booked for {unbooked} of them." }
}

view StopCard(stop: Stop, agents: [Person], today: time.Date, may_book: Bool) {
  live gate = stop.gate
  live decision = calls.deciding_on(stop.booking)
  var is_booking = false

  action book(agent_id: Text, due: time.Date) {
    skip if running

    await Server.visits.book(@gate.id, @decision.seen, agent_id, due)
    @is_booking = false
  }

  <li class="card">
    <div class="stack grow">
      <hgroup>
        <h2><a href="/gates/{@gate.id}">{@gate.name}</a></h2>
        <p>{wording.place(@gate.milepost, @gate.landowner)}</p>
      </hgroup>
      <StatusBadges gate={@gate}/>
      if stop.supplies is some(supplies) {
        <p class="supplies">
          <Icon name={icons.key_round}/><span class="bring written">{wording.bring(supplies)}</span>
        </p>
      }
      for report in stop.open_reports { <blockquote class="written">{report.text}</blockquote> }
      if not stop.directions.is_blank() {
        <p class="directions muted">
          <Icon name={icons.signpost}/><span class="written">{stop.directions}</span>
        </p>
      }
    </div>
    <div class="booking">
      if stop.booking is some(booking) {
        <p>
          <strong>{booking.agent}</strong>
          <span class.danger={booking.due < today}>{due_text(booking.due, today)}</span>
        </p>
      }
      <div class="row">
        if not may_book {
          <a class="button" href="/gates/{@gate.id}/record">"Record the chain"</a>
        } else if stop.booking is none {
          <button aria-label="Book a visit to {@gate.name}" on.click={@is_booking = true}>
            <Icon name={icons.calendar_plus}/>"Book a visit"
          </button>
        } else {
          <button aria-label="Change the visit to {@gate.name}" on.click={@is_booking = true}>
            "Change"
          </button>
          <button
            class="ghost"
            aria-label="Cancel the visit to {@gate.name}"
            on.click={await Server.visits.cancel(@gate.id, @decision.seen)}
          >
            "Cancel visit"
          </button>
        }
      </div>
      if may_book { <PutOffForm stop={stop}/> }
    </div>
    if @is_booking {
      <dialog.Dialog aria-label="Book a visit" on.close={@is_booking = false}>
        <form on.submit={book(form)}>
          <h2>"Visit {@gate.name}"</h2>
          <BookingFields booking={stop.booking} agents={agents} today={today}/>
          <footer>
            <button class="primary">"Book"</button>
            <button type="button" on.click={@is_booking = false}>"Close"</button>
          </footer>
        </form>
      </dialog.Dialog>
    }
  </li>
}

fn due_text(due: time.Date, today: time.Date) -> Text {
  if due < today { "Late: was due {locale.date(due)}" } else { "Due {locale.date(due)}" }
}

view BookingFields(booking: Booking?, agents: [Person], today: time.Date) {
  <label>
    "Who goes"
    <select name="agent_id" value={booking?.agent_id else ""} required>
      <option value="">"Choose an agent"</option>
      for agent in agents { <option value={agent.id}>{agent.name}</option> }
    </select>
  </label>
  <Field
    label="By"
    name="due"
    type="date"
    value={booking?.due else today.plus_days(7) else today}
    required
  />
}
