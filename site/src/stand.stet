// All that an unattended tablet shows. Nothing here has an address or is stored, so neither Back
// nor a reload can bring back what someone typed or was shown.
import browser
import icons { Icon }
import notices
import ../../share/slip { Slip }
import ../../src/account { UserName }
import ../../src/board { Board }
import ../../src/tickets { Reason }
import ./coded_ticket { CodedTicket, CodeForm }
import ./joining { LineNow }
import ./layout { Field }
import ./printed_slip { PrintedSlip }
import ./sign_in { PasswordForm }
import ./walk_in { StandMessages }

const idle_seconds = 60

type Step = choosing | taking | issued(Slip) | entering(refusal: Text?) | opened(code: Text)

pub view Stand() {
  // This outlasts each person, so that the figures don't appear under the next one's finger.
  live numbers = Server.board.numbers()

  task live { await Server.follow_changes() }

  <title>"Take a ticket"</title>
  <main class="flow customer">
    // Each person gets a new view, so a reply that comes late can't reach the next one.
    <Steps key={walk_in.current} numbers={@numbers} on.done={walk_in.see_off()}/>
    <StandMessages/>
  </main>
}

// A visitor's screens would remember a code, and show its ticket to whoever came next.
pub view SignedOutStand() {
  <main class="flow customer">
    <div class="card stack sign-in signed-out-stand">
      <h1>"This stand is signed out. Please ask a clerk."</h1>
      <PasswordForm/>
    </div>
    <StandMessages/>
  </main>
}

view Steps(numbers: Board?, on.done) {
  var step = Step.choosing
  var touches = 0

  // With `capture`, these hear a dialog too. A keyboard on the screen may send only `input`.
  task count_touches {
    window.on_pointerdown(_ => @touches += 1, capture: true)
    window.on_keydown(_ => @touches += 1, capture: true)
    window.on_input(_ => @touches += 1, capture: true)
    await sleep(forever)
  }

  // Timers stop while a tablet sleeps, so this watches the clock too.
  task time_out {
    run while @step is not :choosing
    restart on @touches

    deadline = Clock.now() + 1s * idle_seconds
    for _ in 0..idle_seconds {
      if Clock.now() < deadline { await sleep(1s) }
    }

    on.done()
  }

  // The browser may keep a page that's left, and show it again as it was.
  task end_on_leaving {
    await Window.wait_for(["popstate", "pagehide"])
    on.done()
  }

  match @step {
    :choosing => <Choices numbers={numbers} on.choose={@step = value}/>
    :taking => <TicketForm on.issue={@step = :issued(value)} on.cancel={on.done()}/>
    :issued(slip) => <div class="card joining">
      <PrintedSlip slip={slip} heading="You have ticket {slip.number}" on.done={on.done()}/>
    </div>
    :entering(refusal) => <CodeForm refusal={refusal} on.open={@step = :opened(value)}>
      <button type="button" class="big" on.click={on.done()}>"Cancel"</button>
    </CodeForm>
    :opened(code) => {
      <button class="big" on.click={on.done()}>"Done"</button>
      <CodedTicket code={code} has_alerts={false} on.unknown={@step = :entering(value)}/>
    }
  }
}

view Choices(numbers: Board?, on.choose: Step) {
  // Nobody is here to be told anything.
  task stay_clear {
    restart on notices.all

    walk_in.clear_messages()
  }

  <div class="stack joining choices">
    <h1>"Welcome"</h1>
    if numbers is some(shown) and shown.is_open {
      <LineNow places={shown.places}/>
    } else if numbers is not none {
      <p class="alert warning" role="status">"The line is closed to new tickets."</p>
    }
    <button class="primary big" on.click={on.choose(:taking)}>
      <Icon name={icons.ticket}/>"Take a ticket"
    </button>
    <button class="big" on.click={on.choose(:entering(none))}>
      <Icon name={icons.key_round}/>"I have a ticket code"
    </button>
  </div>
}

view TicketForm(on.issue: Slip, on.cancel) {
  fn issue(name: UserName, reason: Reason) {
    slip = await walk_in.save(() => await Server.tickets.issue_at_stand(name, reason))
    on.issue(Slip.from_text(slip))
  }

  <form class="card joining" data-never-store="" on.submit={await issue(form)}>
    <h1>"Join the line"</h1>
    <Field label="Your name" name="name" required autofocus autocomplete="off"/>
    <Field label="What do you need?" name="reason" required autocomplete="off"/>
    <p class="hint"><Icon name={icons.lock}/>"Only you and the clerks can read this."</p>
    <button class="primary big"><Icon name={icons.ticket}/>"Take a ticket"</button>
    <button type="button" class="big" on.click={on.cancel()}>"Cancel"</button>
  </form>
}
