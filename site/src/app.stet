// The page. Each screen is a view with an address. To add one, write it in a file of its own and
// import that file here.
import calls { CallError }
import router
import site
import ./layout { Layout }
import ./account_screen
import ./board_screen
import ./code_screen { RememberedTicket }
import ./desk_screen
import ./device
import ./log_screen
import ./people_screen
import ./reset_screens
import ./ticket_screen { UnreachableTicket }
import ./welcome { Welcome }

const config = site.Config {}

// This takes a screen's place if there's no such address, or if a query that the screen awaits is
// refused.
view ErrorPage(error: CallError) at else in Layout {
  live path = router.segments().join("/")

  // Someone who is out needs their countdown, with or without a signal. The layout may be missing
  // then, so it can't be left to hide a ticket.
  live may_show_old = error.kind is :unreachable and not device.is_marked_as_stand

  // If a session has just ended, the layout is already offering a sign-in.
  if error.kind is :signed_out and not Server.session_ended {
    <Welcome/>
  } else if @may_show_old and @path == "code" and code_screen.last_heard is not none {
    <RememberedTicket/>
  } else if @may_show_old
      and @path is "" | "ticket"
      and not Server.session_ended
      and ticket_screen.last_heard is some(ticket)
      and ticket.stage is not :ended(_) {
    <UnreachableTicket heard={ticket}/>
  } else {
    <main class="flow narrow">
      <h1>{error.message}</h1>
      <a href="/">"Go to the start"</a>
    </main>
  }
}
