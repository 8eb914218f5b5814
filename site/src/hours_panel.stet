// Opening the line, closing it, and ending the day.
import calls
import locale
import widgets/dialog
import widgets/toasts
import ../../src/hours
import ../../src/overview { Overview, Queued }

pub view Hours(counter: Overview) {
  action set_open(is_open: Bool) {
    queue if running  // so that each press is a new write

    await Server.hours.set_open(is_open)
  }

  <div class="stack">
    if counter.is_open {
      <h2>"The line is open"</h2>
      <p class="hint">"Closing stops new tickets. Those in line are still served."</p>
      <button
        on.click={
          set_open(false)
          await until not set_open.running
        }
      >
        "Close the line"
      </button>
    } else {
      <h2 class="warning">"The line is closed"</h2>
      <p class="hint">"Ending the day clears the line, and starts the numbers again from 1."</p>
      <div class="row">
        <button
          on.click={
            set_open(true)
            await until not set_open.running
          }
        >
          "Open the line"
        </button>
        <EndDayButton counter={counter}/>
      </div>
    }
  </div>
}

view EndDayButton(counter: Overview) {
  live ticket_ids = counter.line.map(queued => queued.customer.ticket_id)
  live decision = calls.deciding_on(@ticket_ids)

  action end_day() {
    queue if running  // so that each press is a new write

    if @ticket_ids.is_empty() or await agrees_to_turn_away(counter) {
      await Server.hours.end_day(@decision.seen)
      toasts.show("The day has ended. The next ticket will be number 1.")
    }
  }

  <button
    on.click={
      end_day()
      await until not end_day.running
    }
  >
    "End the day"
  </button>
}

// If someone steps out while the question is open, it's asked again.
fn agrees_to_turn_away(counter: Overview) -> Bool {
  var shown = counter
  loop {
    warned_of = not_yet_due(shown)
    is_sure = await dialog.confirm(
      "Turn away {shown.line.size.with_noun("person", "people")} still in line?",
      detail: warning_of(warned_of.filter_map(queued => queued.back_at)),
      accept: "Turn them away",
      is_destructive: true,
    )

    if not is_sure { return false }
    shown = await Server.overview.current()
    if not_yet_due(shown).all(queued => warned_of.has(queued)) { return true }
  }
}

// Return times are whole minutes, so the server's minute says exactly who is due.
fn not_yet_due(counter: Overview) -> List<Queued> {
  counter.line.filter(queued => queued.back_at is some(back_at) and back_at > counter.minute)
}

fn warning_of(return_times: [Moment]) -> Text {
  latest = locale.moment_time(return_times.max() else return "")
  if return_times.size == 1 {
    "1 is out and not yet due, until {latest}."
  } else {
    "{return_times.size} are out and not yet due, the last until {latest}."
  }
}
