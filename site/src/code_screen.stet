// A paper ticket, on its holder's own phone. This has no layout, so it needs no account, and a
// session that ends doesn't cover it.
import icons { Icon }
import router
import storage
import widgets/dialog
import widgets/toasts
import ../../src/account
import ../../src/standing { OwnTicket }
import ./coded_ticket { CodedTicket, CodeForm }
import ./device { MarkIfStand }

// A code and its ticket, for when this screen is opened again without a signal. It's never stored.
pub var last_heard: (Text, OwnTicket)? = none

view CodeScreen() at "/code" {
  live is_stand = await Server.account.is_stand()
  live is_person = await Server.account.is_person()
  live is_stand_here = device.is_stand_here(@is_stand, @is_person)

  task live { await Server.follow_changes() }

  // A stand mustn't remember a code, even once its session has ended.
  task go_to_stand {
    run while @is_stand_here

    router.replace("/")
  }

  <MarkIfStand/>
  if not @is_stand_here { <RememberedTicket/> }
}

pub view RememberedTicket() {
  live remembered = storage.slot<Text?>("code", none, area: :device)
  var refusal: Text? = none

  fn forget(why: Text?) {
    @remembered.set(none)
    @last_heard = none
    @refusal = why
  }

  <title>"Your ticket code"</title>
  <div class="shell">
    <header><a class="brand" href="/"><Icon name={icons.footprints}/>"Step Out of Line"</a></header>
    <main class="flow customer">
      if @remembered.value is some(code) {
        <CodedTicket
          key={code}
          code={code}
          has_alerts={true}
          last_heard={
            if @last_heard is some((its_code, ticket)) and its_code == code { ticket } else { none }
          }
          on.hear={@last_heard = (code, value)}
          on.unknown={forget(value)}
        >
          view footer(ticket) { <ForgetButton ticket={ticket} on.forget={forget(none)}/> }
        </CodedTicket>
      } else {
        <CodeForm
          refusal={@refusal}
          on.open={
            @remembered.set(value)
            @refusal = none
          }
        >
          <p class="hint">"It's on your paper ticket. This device will remember it."</p>
        </CodeForm>
      }
    </main>
  </div>
  <dialog.ConfirmDialog/>
  <toasts.ToastList/>
}

// A code can't be shown again, so this asks first unless the ticket is known to have ended.
view ForgetButton(ticket: OwnTicket?, on.forget) {
  var is_asking = false
  live subject: Text = if ticket is some(known) { "ticket {known.number}" } else { "this ticket" }
  live is_in_line = ticket?.stage is some(:waiting(_))

  // As a task, the question follows a ticket that's called meanwhile, and goes when its code does.
  task ask {
    run while @is_asking
    restart on @subject, @is_in_line

    reassurance = if @is_in_line { "It stays in the line. " } else { "" }
    is_sure = await dialog.confirm(
      "Forget {@subject}?",
      detail: "{reassurance}You'll need its code to open it again.",
      accept: "Forget it",
      decline: "Keep it",
      is_destructive: true,
    )

    if is_sure { on.forget() }
    @is_asking = false
  }

  fn forget_or_ask() {
    if ticket?.stage is some(:ended(_)) { on.forget() } else { @is_asking = true }
  }

  <div><button on.click={forget_or_ask()}>"Forget this ticket"</button></div>
}
