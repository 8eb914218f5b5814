// Entering a code, and the ticket that it opens.
import ../../src/standing { OwnTicket }
import ./joining { Farewell }
import ./layout { Field }
import ./live_ticket { LiveTicket }

// `on.open` is only sent a code that works. `refusal` is about the last one that was open.
pub view CodeForm(refusal: Text?, on.open: Text, children: view()) {
  fn open(code: Text) {
    _ = await Server.standing.by_code(code)
    on.open(code)
  }

  <form class="card joining" data-never-store="" on.submit={await open(form)}>
    <h1>"Enter your ticket code"</h1>
    if refusal is some(why) { <p class="alert warning" role="status">{why}</p> }
    <Field
      label="Ticket code"
      name="code"
      required
      autofocus
      autocomplete="off"
      autocapitalize="characters"
      spellcheck="false"
    />
    <button class="primary big">"Open my ticket"</button>
    children()
  </form>
}

// `on.unknown` is sent the server's words once the code has stopped working. `footer` is given
// none until the ticket has loaded.
pub view CodedTicket(code: Text, has_alerts: Bool, footer: view(OwnTicket?), on.unknown: Text) {
  live opened = Server.standing.by_code(code)

  // Any other failure may pass, and a code that's given up can't be shown again.
  task notice_unknown {
    run while @opened.failure?.code == "unknown_code"

    on.unknown(@opened.failure?.message else return)
  }

  if @opened is some(ticket) and ticket.stage is :ended(_) {
    <Farewell ticket={ticket}/>
  } else if @opened is some(ticket) {
    <LiveTicket heard={ticket} hold={:code(code)} has_alerts={has_alerts}/>
  } else {
    <p class="muted">{@opened.failure?.message else "Finding your ticket…"}</p>
  }
  footer(@opened)
}
