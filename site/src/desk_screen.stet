// The clerk's screen: their own desk, the other desks, and the line.
import ../../src/overview { Overview }
import ./desk_panel { MyDesk, OtherDesks }
import ./hours_panel { Hours }
import ./layout { Shell }
import ./line_table { LineTable }
import ./quoted_wait { QuotedWait }

view DeskScreen() at "/desk" in Shell {
  live counter = await Server.overview.current()

  <title>"Desk · {@counter.line.size} in line"</title>
  <main class="desk">
    <div class="stack details">
      <MyDesk counter={@counter}/>
      <OtherDesks visits={@counter.serving.filter(visit => not visit.is_mine)}/>
    </div>
    <div class="stack details line">
      <Totals counter={@counter}/>
      <LineTable counter={@counter}/>
    </div>
    <div class="details"><Hours counter={@counter}/></div>
  </main>
}

view Totals(counter: Overview) {
  <dl class="stats">
    <div><dt>"Here"</dt><dd>"{counter.line.count(it => it.back_at is none)}"</dd></div>
    <div><dt>"Stepped out"</dt><dd>"{counter.line.count(it => it.back_at is not none)}"</dd></div>
    <div><dt>"Newcomer's wait"</dt><dd><QuotedWait wait={counter.wait}/></dd></div>
  </dl>
}
