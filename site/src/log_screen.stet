// The tickets that ended on one day, and how the day went.
import locale
import time
import extra/data_table { FilterOption }
import ../../src/history { Ended }
import ../../src/standing { Outcome }
import ./layout { Described, Shell }
import ./stubs { Stub }
import ./wording

table label_of(outcome: Outcome) -> Str {
  :served      => "Served"
  :no_show     => "No-show"
  :left        => "Left"
  :turned_away => "Turned away"
}

view LogScreen() at "/log" in Shell {
  var day = locale.local_date(Clock.now())

  <title>"Log"</title>
  <main class="flow">
    <header>
      <h1>"Log"</h1>
      <div><input type="date" aria-label="Day" value={edit @day}/></div>
    </header>
    if @day is some(day) and span_of(day) is some((start, end)) {
      <Day start={start} end={end}/>
    } else {
      <p class="empty">"Choose a day."</p>
    }
  </main>
}

fn span_of(day: time.Date) -> (Moment, Moment)? {
  midnight = time.TimeOfDay.from_ms_since_midnight(0)
  (try locale.moment_at(day, midnight), try locale.moment_at(try day.plus_days(1), midnight))
}

view Day(start: Moment, end: Moment) {
  live tickets = Server.history.of_day(start, end)

  if @tickets.failure is some(error) {
    <p class="alert danger">{error.message}</p>
  } else if @tickets is some(tickets) {
    <Totals tickets={tickets}/>
    <LogTable tickets={tickets}/>
  }
}

view Totals(tickets: List<Ended>) {
  live served = tickets.filter(it => it.outcome is :served)
  live waits = @served.filter_map(it => it.called_at.map(at => at - it.customer.joined_at))
  live visits = @served.filter_map(it => it.called_at.map(at => it.ended_at - at))

  <dl class="stats">
    <div><dt>"Served"</dt><dd>"{@served.size}"</dd></div>
    <div><dt>"No-shows"</dt><dd>"{tickets.count(it => it.outcome is :no_show)}"</dd></div>
    <div><dt>"Average wait"</dt><dd>{average(@waits)}</dd></div>
    <div><dt>"Average visit"</dt><dd>{average(@visits)}</dd></div>
  </dl>
}

fn average(lengths: [Duration]) -> Text {
  if lengths.is_empty() { return "–" }
  wording.minutes(Duration.from_seconds(lengths.sum(length => length.seconds()) / lengths.size))
}

view LogTable(tickets: List<Ended>) {
  live outcomes = Outcome.all.map(it => FilterOption { value: it.name, label: label_of(it) })
  live columns = [
    data_table.column("customer.number", "Ticket", width: 96),
    data_table.column("customer.name", "Customer", cell_class: "wrap", also_shows: [
      "customer.reason",
    ]),
    // A search would read these times as their dates, which aren't shown.
    data_table.column("customer.joined_at", "Joined", searchable: false),
    data_table.column("ended_at", "Ended", searchable: false),
    data_table.column("clerk", "Clerk"),
    data_table.column("outcome", "Outcome", options: @outcomes, cell_class: "card-top"),
  ]
  live table =
    data_table.table(tickets, it => "{it.customer.ticket_id}", @columns, default_sort: "-ended_at")

  <data_table.DataTable table={@table} label="Ended tickets" empty="No tickets ended on this day.">
    view cell(ended, field) {
      match field {
        "customer.number" => <Stub number={ended.customer.number}/>
        "customer.name" => <Described title={ended.customer.name} detail={ended.customer.reason}/>
        "customer.joined_at" => "{locale.moment_time(ended.customer.joined_at)}"
        "ended_at" => "{locale.moment_time(ended.ended_at)}"
        "clerk" => "{ended.clerk}"
        else => <OutcomeBadge outcome={ended.outcome}/>
      }
    }
  </data_table.DataTable>
}

view OutcomeBadge(outcome: Outcome) {
  <span class="badge" class.success={outcome is :served} class.warning={outcome is :no_show}>
    {label_of(outcome)}
  </span>
}
