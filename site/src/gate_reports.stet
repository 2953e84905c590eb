// The part of a gate's page where trouble is reported and answered.
import locale
import ../../src/reports { ShownMessage, ShownReport }

pub view GateReports(id: Text, listed: [ShownReport], may_report: Bool, may_answer: Bool) {
  <h2>"Reports"</h2>
  for report in listed {
    <article class="report card">
      <MessageText message={report.message}/>
      if report.answer is some(answer) {
        <div class="answer"><MessageText message={answer}/></div>
      } else if may_answer {
        <form class="reply" on.submit={await Server.reports.answer(id, report.number, form)}>
          <div>
            <input
              name="text"
              aria-label="Answer to report {report.number}"
              placeholder="What was done about it"
              required
            />
          </div>
          <button aria-label="Close report {report.number}">"Answer and close"</button>
        </form>
      } else {
        <span class="status warning">"Waiting for an answer"</span>
      }
    </article>
  }
  if may_report { <ReportForm id={id}/> }
}

view ReportForm(id: Text) {
  <form
    on.submit={
      await Server.reports.add(id, form)
      form.reset()
    }
  >
    <label>
      "Is something wrong at this gate?"
      <textarea
        name="text"
        required
        placeholder="Such as a key that no longer opens it, or a cut chain"
      ></textarea>
    </label>
    <div class="row"><button>"Report trouble"</button></div>
  </form>
}

view MessageText(message: ShownMessage) {
  <div>
    <p class="written">{message.text}</p>
    <small class="muted">"{message.author}, {locale.moment_date(message.at)}"</small>
  </div>
}
