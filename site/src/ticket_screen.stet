// The customer's screen.
import ../../src/tickets
import ./layout { Field, Shell }

view TicketScreen() at "/" in Shell {
  var number: Int? = none

  <main class="flow narrow">
    if @number is some(number) {
      <p role="status">"You have ticket {number}."</p>
    } else {
      <form on.submit={@number = await Server.tickets.join(form)}>
        <Field label="What do you need?" name="reason" required/>
        <button class="primary">"Take a ticket"</button>
      </form>
    }
  </main>
}
