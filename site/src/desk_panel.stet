// Calling the next person, and ending a visit.
import icons { Icon }
import locale
import storage
import widgets/dialog
import widgets/menus
import ../../share/desks { Desk }
import ../../src/desk
import ../../src/overview { Customer, Overview, Serving }
import ./stubs { Stub }
import ./wording

pub view MyDesk(counter: Overview) {
  <div class="card stack my-desk" tabindex="-1">
    if counter.serving.first_where(it => it.is_mine) is some(visit) {
      <Busy visit={visit} key={visit.customer.ticket_id}/>
    } else {
      <Free next={counter.line.first_where(it => it.back_at is none)?.customer}/>
    }
  </div>
}

view Free(next: Customer?) {
  // A computer stays at its desk, whoever signs in at it.
  live chosen = storage.slot("desk", Desk(1), area: :device)

  action call_next() {
    queue if running  // so that each press is a new write

    _ = await Server.desk.call_next(@chosen.value)
  }

  <div class="row">
    <h1>"Your desk"</h1>
    <select
      class="end"
      aria-label="Desk number"
      value={@chosen.value}
      on.change={@chosen.set(value)}
    >
      for number in 1..=desks.count { <option value={number}>"Desk {number}"</option> }
    </select>
  </div>
  if next is some(customer) {
    <p class="hint">"Next to be called"</p>
    <Who customer={customer}/>
  } else {
    <p class="empty">"Nobody is here to call."</p>
  }
  <button
    class="primary big"
    disabled={next is none}
    on.click={
      call_next()
      await until not call_next.running
    }
  >
    <Icon name={icons.megaphone}/>"Call next"
  </button>
}

view Busy(visit: Serving) {
  live waited = wording.minutes(visit.called_at - visit.customer.joined_at)

  <div class="row">
    <h1>"Desk {visit.desk}"</h1><span class="status success end">"Serving"</span>
  </div>
  <p class="hint">"Called at {locale.moment_time(visit.called_at)}, after waiting {@waited}"</p>
  <Who customer={visit.customer}/>
  <button class="primary big finish" on.click={await Server.desk.finish(visit.customer.ticket_id)}>
    <Icon name={icons.check}/>"Finish visit"
  </button>
  <button on.click={await mark_no_show(visit.customer)}>"No-show"</button>
}

view Who(customer: Customer) {
  <div class="who" role="status">
    <span class="large"><Stub number={customer.number}/></span>
    <h2>{customer.name}</h2>
    <p>{customer.reason}</p>
  </div>
}

pub view OtherDesks(visits: List<Serving>) {
  if visits.is_empty() { return }
  <div class="stack">
    <h2>"Other desks"</h2>
    <ul class="list" aria-label="Other desks">
      for visit in visits key visit.customer.ticket_id {
        <li>
          <Stub number={visit.customer.number}/>
          <div>{visit.customer.name}<small>"Desk {visit.desk}, with {visit.clerk}"</small></div>
          <menus.Menu class="ghost icon" aria-label="Actions for desk {visit.desk}">
            view label() { <Icon name={icons.ellipsis}/> }
            <menus.MenuItem on.click={await Server.desk.finish(visit.customer.ticket_id)}>
              "Finish their visit"
            </menus.MenuItem>
            <menus.MenuItem on.click={await mark_no_show(visit.customer)}>
              "Mark as a no-show"
            </menus.MenuItem>
          </menus.Menu>
        </li>
      }
    </ul>
  </div>
}

fn mark_no_show(customer: Customer) {
  if await confirm_no_show(customer) { await Server.desk.mark_no_show(customer.ticket_id) }
}

pub fn stop_waiting_for(customer: Customer) {
  if await confirm_no_show(customer) { await Server.desk.stop_waiting_for(customer.ticket_id) }
}

fn confirm_no_show(customer: Customer) -> Bool {
  await dialog.confirm(
    "Mark ticket {customer.number} as a no-show?",
    detail: "{customer.name} would have to take a new ticket.",
    accept: "Mark no-show",
    is_destructive: true,
  )
}
