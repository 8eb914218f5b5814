// The customer's screen.
import ../../src/account
import ../../src/tickets
import ./layout { Field, Layout }

view TicketScreen() at "/" in Layout {
  live name = await Server.account.my_name()
  var number: Int? = none

  <header>
    <h1>"Hello, {@name}"</h1>
    <button on.click={Server.sign_out("/")}>"Sign out"</button>
  </header>
  if @number is some(number) {
    <p role="status">"You have ticket {number}."</p>
  } else {
    <form on.submit={@number = await Server.tickets.join(form)}>
      <Field label="What do you need?" name="reason" required/>
      <button class="primary">"Take a ticket"</button>
    </form>
  }
}
