// The customer's screen, which follows their ticket from joining to the end of the visit.
import router
import widgets/dialog
import widgets/toasts
import ../../src/account
import ../../src/standing { OwnTicket }
import ./joining { Joining }
import ./layout { Shell }
import ./live_ticket { LiveTicket }

// For when its screen is opened again without a signal. It's never stored.
pub var last_heard: OwnTicket? = none

// A clerk who signs in is taken to their desk.
view Home() at "/" in Shell {
  live is_staff = await Server.account.is_staff()
  live mine = await Server.standing.mine()

  task go_to_desk {
    run while @is_staff

    router.replace("/desk")
  }

  if not @is_staff { <MyTicket mine={@mine}/> }
}

view TicketScreen() at "/ticket" in Shell {
  live mine = await Server.standing.mine()

  <MyTicket mine={@mine}/>
}

view MyTicket(mine: OwnTicket?) {
  task remember {
    restart on mine

    @last_heard = mine
  }

  <main class="flow customer">
    if mine is some(ticket) and ticket.stage is not :ended(_) {
      <LiveTicket heard={ticket} hold={:account}/>
    } else {
      <Joining last={mine}/>
    }
  </main>
}

// Takes the error page's place.
pub view UnreachableTicket(heard: OwnTicket) {
  <main class="flow customer">
    <LiveTicket heard={heard} hold={:account} is_old={true}/>
  </main>
  if not layout.is_drawn {
    <dialog.ConfirmDialog/>
    <toasts.ToastList/>
  }
}
