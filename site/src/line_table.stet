// The line as a clerk sees it. It can be searched but not sorted, since its order is the point.
import icons { Icon }
import locale
import extra/data_table
import widgets/menus
import ../../share/lateness
import ../../share/slip { Slip }
import ../../src/overview { Customer, Overview, Queued }
import ../../src/tickets
import ./desk_panel { stop_waiting_for }
import ./layout { Described }
import ./paper { NewCodeDialog, PaperErrandDialog, PaperTicketButton }
import ./stubs { Stub }
import ./wording

pub view LineTable(counter: Overview) {
  live columns = [
    data_table.column("customer.number", "Ticket", sortable: false),
    data_table.column(
      "customer.name",
      "Customer",
      sortable: false,
      cell_class: "wrap",
      also_shows: ["customer.reason"],
    ),
    // A search would read these times as their dates, which aren't shown.
    data_table.column(
      "customer.joined_at",
      "Joined",
      sortable: false,
      cell_class: "wide-only",
      searchable: false,
    ),
    data_table.column(
      "back_at",
      "Status",
      sortable: false,
      cell_class: "card-top",
      searchable: false,
    ),
    data_table.actions_column("Actions"),
  ]
  live table = data_table.table(counter.line, queued => "{queued.customer.ticket_id}", @columns)
  var stepping_out: Customer? = none
  var replaced: Slip? = none

  action replace_code(id: Int) {
    queue if running for id  // so that each press is a new write

    @replaced = Slip.from_text(await Server.tickets.replace_code(id))
  }

  <div class="stack">
    <div class="row">
      <h2>"The line"</h2>
      <div class="end"><data_table.Search table={@table}/></div>
      <PaperTicketButton/>
    </div>
    <data_table.Table table={@table} label="The line" empty="Nobody is waiting.">
      view cell(queued, field) {
        match field {
          "customer.number" => <Stub
            number={queued.customer.number}
            is_here={queued.back_at is none}
          />
          "customer.name" => <Described
            title={queued.customer.name}
            detail={queued.customer.reason}
          />
          "customer.joined_at" => "{locale.moment_time(queued.customer.joined_at)}"
          "actions" => <Actions
            queued={queued}
            minute={counter.minute}
            on.step_out={@stepping_out = queued.customer}
            on.new_code={replace_code(queued.customer.ticket_id)}
          />
          else => <Status queued={queued} minute={counter.minute}/>
        }
      }
    </data_table.Table>
    if @table.page_count > 1 { <data_table.Footer table={@table}/> }
  </div>
  if @stepping_out is some(customer) {
    <PaperErrandDialog customer={customer} minute={counter.minute} on.close={@stepping_out = none}/>
  }
  if @replaced is some(slip) { <NewCodeDialog slip={slip} on.close={@replaced = none}/> }
}

view Actions(queued: Queued, minute: Moment, on.step_out, on.new_code) {
  live customer = queued.customer
  live is_long_overdue =
    queued.back_at is some(back_at) and lateness.is_long_overdue(back_at, minute)

  if not queued.is_on_paper and not @is_long_overdue { return }
  <menus.Menu class="ghost icon" aria-label="Actions for ticket {@customer.number}">
    view label() { <Icon name={icons.ellipsis}/> }
    if queued.is_on_paper {
      if queued.back_at is none {
        <menus.MenuItem on.click={on.step_out()}>"Stepping out"</menus.MenuItem>
      } else {
        <menus.MenuItem on.click={paper.come_back(@customer)}>"They're back"</menus.MenuItem>
      }
      <menus.MenuItem on.click={on.new_code()}>"New code"</menus.MenuItem>
      <menus.MenuItem on.click={await paper.leave(@customer)}>"They've left"</menus.MenuItem>
    }
    if @is_long_overdue {
      <menus.MenuItem on.click={await stop_waiting_for(@customer)}>
        "Mark as a no-show"
      </menus.MenuItem>
    }
  </menus.Menu>
}

view Status(queued: Queued, minute: Moment) {
  if queued.back_at is some(back_at) {
    if minute > back_at {
      <span class="status danger">"{wording.minutes(minute - back_at)} late"</span>
    } else {
      <span class="status primary">"Back by {locale.moment_time(back_at)}"</span>
    }
  } else if queued.places_lost > 0 {
    <span class="status success">"Here, lost {wording.places(queued.places_lost)}"</span>
  } else {
    <span class="status success">"Here"</span>
  }
}
