// Opening the line, closing it, and ending the day.
import calls
import widgets/dialog
import widgets/toasts
import ../../src/hours
import ../../src/overview { Overview }

pub view Hours(counter: Overview) {
  <div class="stack">
    if counter.is_open {
      <h2>"The line is open"</h2>
      <p class="hint">"Closing stops new tickets. Those in line are still served."</p>
      <button on.click={await Server.hours.set_open(false)}>"Close the line"</button>
    } else {
      <h2 class="warning">"The line is closed"</h2>
      <p class="hint">"Ending the day clears the line, and starts the numbers again from 1."</p>
      <div class="row">
        <button on.click={await Server.hours.set_open(true)}>"Open the line"</button>
        <EndDayButton ticket_ids={counter.line.map(queued => queued.customer.ticket_id)}/>
      </div>
    }
  </div>
}

view EndDayButton(ticket_ids: List<Int>) {
  live decision = calls.deciding_on(ticket_ids)

  fn end_day() {
    question = "Turn away {ticket_ids.size.with_noun("person", "people")} still in line?"
    if ticket_ids.is_empty()
        or await dialog.confirm(question, accept: "Turn them away", is_destructive: true) {
      await Server.hours.end_day(@decision.seen)
      toasts.show("The day has ended. The next ticket will be number 1.")
    }
  }

  <button on.click={await end_day()}>"End the day"</button>
}
