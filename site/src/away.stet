// What a customer sees while they're out on an errand.
import icons { Icon }
import locale
import ../../share/forecast { Place }
import ../../share/lateness
import ../../src/standing { Away, OwnTicket, Waiting }
import ./alerts { AlertSwitch }
import ./holding { Hold }
import ./stubs { Stubs }
import ./ticket_card { TicketCard }
import ./waiting { Ahead, ClosingWarning, LeaveButton, WhoMayGoAhead }
import ./walk_in
import ./wording

pub view WaitingAway(
  ticket: OwnTicket,
  hold: Hold,
  waiting: Waiting,
  away: Away,
  has_alerts: Bool,
) {
  action come_back() {
    queue if running  // so that each press is a new write

    presser = walk_in.current
    places_lost = await holding.come_back(hold, ticket.id)
    if places_lost == 0 {
      walk_in.show_success("Welcome back. You've kept your place.", presser)
    }
  }

  <div class="columns">
    <div class="stack">
      <Countdown ticket={ticket} waiting={waiting} back_at={away.back_at}/>
      <ClosingWarning waiting={waiting}/>
      <button
        class="primary big"
        on.click={
          come_back()
          await until not come_back.running
        }
      >
        <Icon name={icons.map_pin}/>"I'm back"
      </button>
      if has_alerts { <AlertSwitch/> }
    </div>
    <div class="stack details">
      <Ahead waiting={waiting}/>
      if not away.went_ahead.is_empty() {
        <div class="stack">
          <h2>"Went ahead while you were out"</h2>
          <Stubs
            label="Went ahead"
            places={away.went_ahead.map(number => Place { number, is_here: true })}
          />
        </div>
      }
      <div class="stack">
        <h2>"Until you're back"</h2>
        <WhoMayGoAhead waiting={waiting} back_at={away.back_at}/>
      </div>
      <LeaveButton ticket={ticket} hold={hold}/>
    </div>
  </div>
}

view Countdown(ticket: OwnTicket, waiting: Waiting, back_at: Moment) {
  live overdue = waiting.minute - back_at
  live owed = lateness.places_owed(back_at, waiting.minute)
  live cost = min(@owed, waiting.behind.size)

  if @overdue < 0s {
    <TicketCard ticket={ticket} look={:out} headline="Be back by {locale.moment_time(back_at)}">
      "{wording.minutes(-@overdue)} left. We're holding your place."
    </TicketCard>
  } else {
    headline: Text = if @overdue == 0s {
      "You're due back now"
    } else {
      "You're {wording.minutes(@overdue)} late"
    }
    <TicketCard ticket={ticket} look={:late} headline={headline}>
      if @owed == 0 {
        "Come back before {locale.moment_time(back_at + lateness.time_per_place)} to keep your place."
      } else if @cost == 0 {
        "Nobody is behind you yet, so it has cost you nothing."
      } else {
        "If you come back now, you'll move back {wording.places(@cost)}."
      }
    </TicketCard>
  }
}
