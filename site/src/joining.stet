// What a customer sees while they have no ticket.
import icons { Icon }
import ../../share/forecast
import ../../src/board
import ../../src/standing { Outcome, OwnTicket }
import ../../src/tickets
import ./wording

table farewell(outcome: Outcome) -> Str {
  :served  => "Your visit is finished. Thank you for waiting."
  :no_show => "We missed you, so it was marked as a no-show. You can take a new one."
  :left    => "You've left the line."
}

// `last` is a ticket of theirs that has recently ended.
pub view Joining(last: OwnTicket?) {
  <div class="stack joining">
    if last is some(ticket) and ticket.stage is :ended(outcome) {
      <p class="alert" class.warning={outcome is :no_show} role="status">
        "Ticket {ticket.number}: {farewell(outcome)}"
      </p>
    }
    <hgroup>
      <h1>"Join the line"</h1>
      <p>"Once you have a ticket, you can step out without losing your place."</p>
    </hgroup>
    <LineNow/>
    <form class="card" data-never-store="" on.submit={_ = await Server.tickets.join(form)}>
      <div>
        <label>
          "What do you need?"
          <input name="reason" required autocomplete="off" placeholder="Renew my parking permit"/>
        </label>
      </div>
      <p class="hint"><Icon name={icons.lock}/>"Only you and the clerks can read this."</p>
      <button class="primary big"><Icon name={icons.ticket}/>"Take a ticket"</button>
    </form>
  </div>
}

view LineNow() {
  live numbers = Server.board.numbers()
  live time_per_call = Server.board.time_per_call()

  <dl class="stats">
    <div>
      <dt>"In line now"</dt>
      <dd>
        if @numbers is some(numbers) { "{numbers.places.size}" } else { "…" }
      </dd>
    </div>
    <div>
      <dt>"Likely wait"</dt>
      <dd>
        if @numbers is some(numbers) and @time_per_call is some(time_per_call) {
          {wording.estimate(forecast.wait_behind(numbers.places, time_per_call))}
        } else {
          "…"
        }
      </dd>
    </div>
  </dl>
}
