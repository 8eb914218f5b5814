// Entering a code, and the ticket that it opens.
import ../../src/standing { OwnTicket }
import ./joining { Farewell }
import ./layout { Field }
import ./live_ticket { LiveTicket }
import ./walk_in

// `on.open` is only sent a code that works. `refusal` is about the last one that was open.
pub view CodeForm(refusal: Text?, on.open: Text, children: view()) {
  fn open(code: Text) {
    _ = await walk_in.ask(() => await Server.standing.by_code(code))
    on.open(code)
  }

  <form class="card joining" data-never-store="" on.submit={await open(form)}>
    <h1>"Enter your ticket code"</h1>
    if refusal is some(why) { <p class="alert warning" role="status">{why}</p> }
    <Field
      label="Ticket code"
      name="code"
      required
      autofocus
      autocomplete="off"
      autocapitalize="characters"
      spellcheck="false"
    />
    <button class="primary big">"Open my ticket"</button>
    children()
  </form>
}

// `on.unknown` is sent the server's words once the code has stopped working. `footer` is given
// none until the ticket has loaded. `last_heard` stands in for it while the server can't be
// reached.
pub view CodedTicket(
  code: Text,
  has_alerts: Bool,
  last_heard: OwnTicket? = none,
  footer: view(OwnTicket?),
  on.hear: OwnTicket,
  on.unknown: Text,
) {
  live opened = Server.standing.by_code(code)
  live is_old = @opened is none and @opened.failure?.kind is some(:unreachable)
  live shown = if @is_old { last_heard } else { @opened }

  task pass_on {
    restart on @opened

    on.hear(@opened else return)
  }

  // Any other failure may pass, and a code that's given up can't be shown again.
  task notice_unknown {
    run while @opened.failure?.code == "unknown_code"

    on.unknown(@opened.failure?.message else return)
  }

  if @shown is some(ticket) and ticket.stage is :ended(_) {
    <Farewell ticket={ticket}/>
  } else if @shown is some(ticket) {
    <LiveTicket heard={ticket} hold={:code(code)} has_alerts={has_alerts} is_old={@is_old}/>
  } else {
    <p class="muted">{@opened.failure?.message else "Finding your ticket…"}</p>
  }
  footer(@opened)
}
