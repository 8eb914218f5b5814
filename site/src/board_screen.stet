// The public screen, for the waiting room's wall. It has no layout, so it needs no account, and a
// session that ends doesn't cover it.
import icons { Icon }
import ../../src/board { Called }
import ./app_address { AppAddress }
import ./chime
import ./device { MarkIfStand }
import ./stubs { Stubs }

// More than these wouldn't fit on a screen that nobody scrolls.
const max_here = 15
const max_out = 7

view BoardScreen() at "/screen" {
  live shown = await Server.board.numbers()
  live here = @shown.places.filter(place => place.is_here)
  live out = @shown.places.filter(place => not place.is_here)

  task live { await Server.follow_changes() }

  <title>"Now serving"</title>
  <MarkIfStand/>
  <main class="board dark">
    <section class="serving">
      <h1>"Now serving"</h1>
      <Calls called={@shown.called}/>
    </section>
    <section class="waiting">
      <h2>"Next up"</h2>
      <Stubs label="Next up" places={@here} limit={max_here} empty="Nobody is waiting."/>
      if not @out.is_empty() {
        <h2>"Stepped out, keeping their place"</h2>
        <Stubs label="Stepped out" places={@out} limit={max_out}/>
      }
    </section>
    <footer class="row">
      <a href="/"><Icon name={icons.footprints}/>"Step Out of Line"</a>
      if @shown.is_open {
        <p class="address">"Take a ticket at " <strong><AppAddress/></strong></p>
        <p>"Got an errand? Step out, come back on time and keep your place."</p>
      } else {
        <strong class="warning">"The line is closed to new tickets."</strong>
      }
      <ChimeSwitch called={@shown.called}/>
    </footer>
  </main>
}

view Calls(called: List<Called>) {
  if called.is_empty() { <p class="muted">"Watch here for your number."</p> }
  <ol class="calls" class.crowded={called.size > 4} aria-live="polite">
    for call in called {
      <li>
        <strong>"{call.number} "</strong>
        <Icon name={icons.arrow_right}/>
        <span>"Desk {call.desk}"</span>
      </li>
    }
  </ol>
}

view ChimeSwitch(called: List<Called>) {
  var is_on = false
  var announced = called

  // A visit that ends changes the list too, and that needs no chime.
  task announce {
    restart on called

    if @is_on and called.any(call => not @announced.has(call)) { chime.ring() }
    @announced = called
  }

  <label>
    <input
      type="checkbox"
      role="switch"
      checked={edit @is_on}
      on.change={if checked { chime.ring() }}
    />
    "Chime"
  </label>
}
