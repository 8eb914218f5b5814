// What a customer sees while they have no ticket.
import icons { Icon }
import ../../share/forecast { Place }
import ../../src/board
import ../../src/standing { Outcome, OwnTicket }
import ../../src/tickets
import ./layout { Field }
import ./quoted_wait { QuotedWait }

table farewell(outcome: Outcome) -> Str {
  :served      => "Your visit is finished. Thank you for waiting."
  :no_show     => "We missed you, so it was marked as a no-show. You can take a new one."
  :left        => "You've left the line."
  :turned_away => "We closed before your turn came. We're sorry."
}

// `last` is a ticket of theirs that has recently ended.
pub view Joining(last: OwnTicket?) {
  live numbers = Server.board.numbers()

  <div class="stack joining">
    if last is some(ticket) { <Farewell ticket={ticket}/> }
    if @numbers is some(numbers) and numbers.is_open {
      <hgroup>
        <h1>"Join the line"</h1>
        <p>"Once you have a ticket, you can step out without losing your place."</p>
      </hgroup>
      <LineNow places={numbers.places}/>
      <ReasonForm/>
    } else if @numbers is not none {
      <hgroup>
        <h1>"The line is closed"</h1>
        <p>"You can take a ticket here as soon as it opens."</p>
      </hgroup>
    }
  </div>
}

pub view Farewell(ticket: OwnTicket) {
  :ended(outcome) = ticket.stage else return

  <p class="alert" class.warning={outcome is :no_show} role="status">
    "Ticket {ticket.number}: {farewell(outcome)}"
  </p>
}

pub view LineNow(places: List<Place>) {
  live time_per_call = Server.board.time_per_call()
  live wait = @time_per_call.map(gap => forecast.quote(places, gap))

  <dl class="stats line-now">
    <div><dt>"In line now"</dt><dd>"{places.size}"</dd></div>
    <div>
      <dt>"Likely wait"</dt>
      <dd>
        if @wait is some(wait) { <QuotedWait wait={wait}/> } else { "…" }
      </dd>
    </div>
  </dl>
}

view ReasonForm() {
  action join(reason: tickets.Reason) {
    queue if running  // so that each press is a new write

    _ = await Server.tickets.join(reason)
  }

  <form class="card" data-never-store="" on.submit={join(form)}>
    <Field label="What do you need?" name="reason" required autocomplete="off"/>
    <p class="hint"><Icon name={icons.lock}/>"Only you and the clerks can read this."</p>
    <button class="primary big"><Icon name={icons.ticket}/>"Take a ticket"</button>
  </form>
}
