// What a customer sees while they wait in the room.
import widgets/dialog
import ../../share/forecast
import ../../src/standing { OwnTicket, Waiting }
import ./alerts { AlertSwitch }
import ./errand_form { ErrandForm }
import ./holding { Hold }
import ./stubs { Stubs }
import ./ticket_card { TicketCard }
import ./wording

pub view WaitingHere(ticket: OwnTicket, hold: Hold, waiting: Waiting, has_alerts: Bool) {
  live out_count = waiting.ahead.count(place => not place.is_here)
  live is_next = @out_count == waiting.ahead.size
  live headline: Text = if @is_next { "You're next" } else { "{waiting.ahead.size} ahead of you" }

  <div class="columns">
    <div class="stack">
      <TicketCard ticket={ticket} look={:here} headline={@headline}>
        if not @is_next {
          "{wording.estimate(forecast.quote(waiting.ahead, waiting.time_per_call))} to go."
        } else if @out_count > 0 {
          "Unless someone ahead of you comes back first."
        } else {
          "Stay close to the desks."
        }
      </TicketCard>
      <ClosingWarning waiting={waiting}/>
      if has_alerts { <AlertSwitch/> }
    </div>
    <div class="stack details">
      if waiting.places_lost > 0 {
        <p class="alert warning">
          "You moved back {wording.places(waiting.places_lost)} for returning late."
        </p>
      }
      <Ahead waiting={waiting}/>
      <div class="card stack">
        <h2>"Got an errand?"</h2>
        <ErrandForm ticket_id={ticket.id} hold={hold} minute={waiting.minute}>
          view summary(back_at) { <LikelyCount waiting={waiting} back_at={back_at}/> }
          view preview(back_at) { <WhoMayGoAhead waiting={waiting} back_at={back_at}/> }
        </ErrandForm>
      </div>
      <LeaveButton ticket={ticket} hold={hold}/>
    </div>
  </div>
}

pub view ClosingWarning(waiting: Waiting) {
  if waiting.is_open { return }
  <p class="alert warning" role="status">
    "The line has closed. If you're out when the desks finish, you may be turned away."
  </p>
}

pub view Ahead(waiting: Waiting) {
  <div class="stack">
    <h2>"Ahead of you"</h2>
    <Stubs label="Ahead of you" places={waiting.ahead} empty="Nobody. You're at the front."/>
    if waiting.ahead.any(place => not place.is_here) {
      <p class="hint">"A dashed ticket has stepped out, and is passed over until it's back."</p>
    }
  </div>
}

fn overtakers(waiting: Waiting, back_at: Moment) -> forecast.Overtakers {
  forecast.overtakers(
    waiting.ahead,
    waiting.behind,
    waiting.time_per_call,
    back_at - waiting.minute,
  )
}

view LikelyCount(waiting: Waiting, back_at: Moment) {
  live subject: Text = match overtakers(waiting, back_at).likely.size {
    0 => "Nobody is"
    1 => "1 is"
    count => "{count} are"
  }

  if back_at > waiting.minute { <div>"{@subject} likely to go ahead of you"</div> }
}

pub view WhoMayGoAhead(waiting: Waiting, back_at: Moment) {
  live found = overtakers(waiting, back_at)

  <div class="stack">
    // Once they're overdue, there's no telling how long they'll be.
    if back_at > waiting.minute {
      <h3>"Likely to go ahead of you"</h3>
      <Stubs
        label="Likely to go ahead"
        places={@found.likely}
        empty="Nobody, at the current pace."
      />
    }
    if not @found.possible.is_empty() {
      <h3>"Could go ahead of you"</h3>
      <Stubs label="Could go ahead" places={@found.possible}/>
    }
    <p class="hint">"Anyone who joins while you're out could be called first, too."</p>
  </div>
}

pub view LeaveButton(ticket: OwnTicket, hold: Hold) {
  fn leave() {
    id = ticket.id
    is_sure = await dialog.confirm(
      "Give up ticket {ticket.number}?",
      detail: "If you join again, you'll start at the back.",
      accept: "Give it up",
      decline: "Keep it",
      is_destructive: true,
    )

    if is_sure { await holding.leave(hold, id) }
  }

  <div><button class="link" on.click={await leave()}>"Leave the line"</button></div>
}
