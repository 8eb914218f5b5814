// Paper tickets, which clerks look after for people who have no phone or no account.
import icons { Icon }
import widgets/dialog
import widgets/toasts
import ../../share/slip { Slip }
import ../../src/errands
import ../../src/overview { Customer }
import ../../src/tickets
import ./errand_form { ErrandForm }
import ./layout { Field }
import ./printed_slip { PrintedSlip }
import ./wording

pub view PaperTicketButton() {
  var is_open = false

  <button on.click={@is_open = true}><Icon name={icons.ticket_plus}/>"Paper ticket"</button>
  if @is_open { <PaperTicketDialog on.close={@is_open = false}/> }
}

view PaperTicketDialog(on.close) {
  var issued: Slip? = none

  <dialog.Dialog aria-label="New paper ticket" class="paper" on.close={on.close()}>
    if @issued is some(slip) {
      <PrintedSlip slip={slip} heading="Give them ticket {slip.number}" on.done={on.close()}/>
    } else {
      <form
        data-never-store=""
        on.submit={@issued = Slip.from_text(await Server.tickets.issue_on_paper(form))}
      >
        <hgroup>
          <h2>"New paper ticket"</h2>
          <p>
            "For someone without an account. They step out and come back by its code, or by telling a clerk."
          </p>
        </hgroup>
        <Field label="Their name" name="name" required autocomplete="off"/>
        <Field label="What they need" name="reason" required autocomplete="off"/>
        <footer>
          <button type="button" on.click={on.close()}>"Cancel"</button>
          <button class="primary">"Add to the line"</button>
        </footer>
      </form>
    }
  </dialog.Dialog>
}

pub view NewCodeDialog(slip: Slip, on.close) {
  var has_just_opened = true

  task settle {
    await sleep(500ms)
    @has_just_opened = false
  }

  // A double Enter on "New code" would otherwise press "Done", and the code is shown only once.
  <dialog.Dialog
    aria-label="New code"
    class="paper"
    on.close={on.close()}
    on.keydown={if @has_just_opened and event.key == "Enter" { event.prevent_default() }}
  >
    <PrintedSlip slip={slip} heading="New code for ticket {slip.number}" on.done={on.close()}/>
  </dialog.Dialog>
}

pub view PaperErrandDialog(customer: Customer, minute: Moment, on.close) {
  <dialog.Dialog aria-label="Step out" class="paper" on.close={on.close()}>
    <div class="stack">
      <h2>"When will {customer.name} be back?"</h2>
      <ErrandForm
        ticket_id={customer.ticket_id}
        hold={:account}
        minute={minute}
        on.done={on.close()}
      />
      <button on.click={on.close()}>"Cancel"</button>
    </div>
  </dialog.Dialog>
}

pub action come_back(customer: Customer) {
  queue if running for customer  // so that each press is a new write

  places_lost = await Server.errands.come_back(customer.ticket_id) else {
    toasts.show("Ticket {customer.number} was already back.")
    return
  }

  if places_lost == 0 {
    toasts.show("Ticket {customer.number} has kept its place.", kind: :success)
  } else {
    toasts.show("Ticket {customer.number} was late, and moved back {wording.places(places_lost)}.")
  }
}

pub fn leave(customer: Customer) {
  question = "Take ticket {customer.number} out of the line?"
  if await dialog.confirm(question, accept: "Take it out", is_destructive: true) {
    await Server.tickets.leave(customer.ticket_id)
  }
}
