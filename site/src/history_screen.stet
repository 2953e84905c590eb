// Every record of a gate's chain.
import icons { Icon }
import locale
import ../../src/history { Change, Entry }
import ./drawing/picture { Thumbnail }
import ./layout { Shell }
import ./summary { summarize }

view HistoryScreen(id: Text, newest: Int? = none) at "/gates/{id}/history" in Shell {
  live page = await Server.history.page(id, newest)

  <title>"History of {@page.gate_name}"</title>
  <main class="flow">
    <header>
      <h1>"History of {@page.gate_name}"</h1>
      <a class="button ghost" href="/gates/{id}">
        <Icon name={icons.arrow_left}/>"Back to the gate"
      </a>
    </header>
    if @page.entries.is_empty() {
      <p class="empty">"This gate's chain hasn't been recorded yet."</p>
    }
    <ol class="history">
      for entry in @page.entries key entry.arrangement.number { <HistoryEntry entry={entry}/> }
    </ol>
    <nav class="row" aria-label="Pages">
      if newest is not none { <a href="/gates/{id}/history">"Newest records"</a> }
      if @page.older is some(older) {
        <a class="end" href="/gates/{id}/history?newest={older}">"Older records"</a>
      }
    </nav>
  </main>
}

view HistoryEntry(entry: Entry) {
  live record = entry.arrangement

  <li class="card">
    <div class="stack">
      <hgroup>
        <h2>"{@record.number}. {heading(entry.change)}"</h2>
        <p>"{locale.date_time(@record.at)}, by {@record.author}"</p>
      </hgroup>
      <div class="row">
        for i, name in entry.locked_out key i {
          <span class="badge danger">"Locked out {name}"</span>
        }
        for i, name in entry.let_back_in key i {
          <span class="badge success">"Let {name} back in"</span>
        }
      </div>
      <p class="outcome">{summarize(@record.chain, @record.parties).text}</p>
      if not @record.note.is_blank() { <blockquote class="written">{@record.note}</blockquote> }
    </div>
    <Thumbnail padlocks={@record.chain} needed={@record.parties}/>
  </li>
}

table heading(change: Change) -> Str {
  :first_record => "First recorded"
  :same_chain   => "Checked, with no change"
  :rehung       => "Chain changed"
}
