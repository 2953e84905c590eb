// One gate, with its chain as it was last recorded.
import icons { Icon }
import locale
import ../../src/account
import ../../src/gate_file
import ../../src/reports
import ./chain_explorer { ChainExplorer }
import ./gate_reports { GateReports }
import ./layout { Shell }
import ./summary { ChainAlert }
import ./wording

view GateScreen(id: Text) at "/gates/{id}" in Shell {
  live gate = await Server.gate_file.show(id)
  live listed = await Server.reports.list(id)
  live me = await Server.account.me()

  <title>{@gate.name}</title>
  <main class="flow">
    <header>
      <hgroup>
        <h1>{@gate.name}</h1>
        <p>{wording.place(@gate.milepost, @gate.landowner)}</p>
      </hgroup>
      if @me.is_staff {
        <a class="button ghost" href="/gates/{id}/edit">
          <Icon name={icons.pencil}/>"Edit details"
        </a>
        <a class="button primary" href="/gates/{id}/record">
          <Icon name={icons.link}/>"Record the chain"
        </a>
      }
    </header>
    if @gate.booking is some(booking) {
      <p class="alert notice">
        <Icon name={icons.calendar_check}/>
        <span>"{booking.agent} is due to visit by {locale.date(booking.due)}."</span>
      </p>
    }
    if @gate.latest is some(latest) {
      <ChainAlert padlocks={latest.chain} needed={latest.parties}/>
      <ChainExplorer padlocks={latest.chain} needed={latest.parties}/>
    } else {
      <p class="empty">"A land agent hasn't recorded this gate's chain yet."</p>
    }
    <div class="columns">
      <section>
        if @gate.latest is some(latest) {
          <h2>"Last recorded"</h2>
          <p>"{locale.moment_date(latest.at)}, by {latest.author}"</p>
          if not latest.note.is_blank() { <blockquote class="written">{latest.note}</blockquote> }
          if latest.number > 1 {
            <p><a href="/gates/{id}/history">"See all {latest.number} records"</a></p>
          }
        }
        if not @gate.directions.is_blank() {
          <h2>"Directions"</h2>
          <p class="written">{@gate.directions}</p>
        }
      </section>
      <section><GateReports id={id} listed={@listed} may_answer={@me.is_staff}/></section>
    </div>
  </main>
}
