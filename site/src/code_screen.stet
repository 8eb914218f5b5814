// A paper ticket, on its holder's own phone. This has no layout, so it needs no account, and a
// session that ends doesn't cover it.
import icons { Icon }
import storage
import widgets/dialog
import widgets/toasts
import ./coded_ticket { CodedTicket, CodeForm }

view CodeScreen() at "/code" {
  live remembered = storage.slot<Text?>("code", none, area: :device)
  var refusal: Text? = none

  fn forget(why: Text?) {
    @remembered.set(none)
    @refusal = why
  }

  task live { await Server.follow_changes() }

  <title>"Your ticket code"</title>
  <div class="shell">
    <header><a class="brand" href="/"><Icon name={icons.footprints}/>"Step Out of Line"</a></header>
    <main class="flow customer">
      if @remembered.value is some(code) {
        <CodedTicket key={code} code={code} on.unknown={forget(value)}/>
        <div><button on.click={forget(none)}>"Forget this ticket"</button></div>
      } else {
        if @refusal is some(why) { <p class="alert warning joining" role="status">{why}</p> }
        <CodeForm
          on.open={
            @remembered.set(value)
            @refusal = none
          }
        >
          <p class="hint">"It's on your paper ticket. This device will remember it."</p>
        </CodeForm>
      }
    </main>
  </div>
  <dialog.ConfirmDialog/>
  <toasts.ToastList/>
}
