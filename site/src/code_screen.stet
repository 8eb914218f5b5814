// A paper ticket, on its holder's own phone. This has no layout, so it needs no account, and a
// session that ends doesn't cover it.
import icons { Icon }
import router
import storage
import widgets/dialog
import widgets/toasts
import ../../src/account
import ./coded_ticket { CodedTicket, CodeForm }

view CodeScreen() at "/code" {
  live is_stand = await Server.account.is_stand()

  task live { await Server.follow_changes() }

  // A stand mustn't remember a code.
  task go_to_stand {
    run while @is_stand

    router.replace("/")
  }

  if not @is_stand { <RememberedTicket/> }
}

view RememberedTicket() {
  live remembered = storage.slot<Text?>("code", none, area: :device)
  var refusal: Text? = none

  fn forget(why: Text?) {
    @remembered.set(none)
    @refusal = why
  }

  <title>"Your ticket code"</title>
  <div class="shell">
    <header><a class="brand" href="/"><Icon name={icons.footprints}/>"Step Out of Line"</a></header>
    <main class="flow customer">
      if @remembered.value is some(code) {
        <CodedTicket key={code} code={code} has_alerts={true} on.unknown={forget(value)}/>
        <div><button on.click={forget(none)}>"Forget this ticket"</button></div>
      } else {
        <CodeForm
          refusal={@refusal}
          on.open={
            @remembered.set(value)
            @refusal = none
          }
        >
          <p class="hint">"It's on your paper ticket. This device will remember it."</p>
        </CodeForm>
      }
    </main>
  </div>
  <dialog.ConfirmDialog/>
  <toasts.ToastList/>
}
