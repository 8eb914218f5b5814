// The form for stepping out.
import icons { Icon }
import locale
import time { TimeOfDay }
import ../../share/lateness
import ./holding { Hold }
import ./wording

const usual_lengths = [10m, 20m, 30m, 1h]

// A length keeps up with the clock while the form is open, and a typed time doesn't.
type Choice = after(Duration) | by(Moment)

// `minute` is the server's time. `summary` and `preview` are drawn for the return time that's
// chosen, above and below the button.
pub view ErrandForm(
  ticket_id: Int,
  hold: Hold,
  minute: Moment,
  summary: view(Moment),
  preview: view(Moment),
  on.done,
) {
  var choice = Choice.after(20m)
  live back_at = match @choice {
    :after(length) => minute + length
    :by(moment) => moment
  }

  // Since this is passed `form`, the form waits for it and shows its refusal.
  action step_out(return_time: Moment, id: Int) {
    queue if running  // so that each press is a new write

    await holding.step_out(hold, id, return_time)
    on.done()
  }

  <form data-never-store="" on.submit={step_out(@back_at, form)}>
    <div class="row choices">
      <div class="segmented" role="group" aria-label="How long">
        for i, length in usual_lengths key i {
          <button
            type="button"
            aria-pressed={@choice == :after(length)}
            on.click={@choice = :after(length)}
          >
            {wording.minutes(length)}
          </button>
        }
      </div>
      <input
        type="time"
        aria-label="Return time"
        required
        value={time_of_day(@back_at)}
        on.change={if next_moment_at(value, minute) is some(moment) { @choice = :by(moment) }}
      />
    </div>
    summary(@back_at)
    <button class="primary big">
      <Icon name={icons.footprints}/>"Step out until {locale.moment_time(@back_at)}"
    </button>
    <p class="hint">"Each full {wording.minutes(lateness.time_per_place)} late costs one place."</p>
    preview(@back_at)
    <input type="hidden" name="id" value={ticket_id}/>
  </form>
}

fn time_of_day(moment: Moment) -> TimeOfDay {
  TimeOfDay.from_ms_since_midnight((moment + (locale.utc_offset(moment) else 0s)).ms())
}

// Just before midnight, 00:10 means tomorrow. A time that has only just passed is a mistake, so it
// stays today's, and the server says so.
fn next_moment_at(typed: TimeOfDay, now: Moment) -> Moment? {
  today = try locale.local_date(now)
  first = try locale.moment_at(today, typed)
  if now - first > 12h { return locale.moment_at(try today.plus_days(1), typed) }

  // When the clocks go back, they show some times a second time.
  put_back = (try locale.utc_offset(first)) - (try locale.utc_offset(first + 12h))
  second = first + put_back
  if first <= now and time_of_day(second) == typed { second } else { first }
}
