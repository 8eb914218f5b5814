// What a visitor sees in place of any screen that needs an account.
import icons { Icon }
import ./sign_in { SignInForm }
import ./stubs { Stub }

pub view Welcome() {
  <main class="welcome">
    <div class="stack pitch">
      <div class="row picture" aria-hidden="true">
        for number in 41..=44 { <Stub number={number} is_here={number != 42}/> }
      </div>
      <h1>"Step out of line. Keep your place."</h1>
      <ul class="stack">
        <li><Icon name={icons.ticket}/>"Take a ticket, and say what you need."</li>
        <li><Icon name={icons.footprints}/>"Got an errand? Say when you'll be back."</li>
        <li><Icon name={icons.clock}/>"Return on time, and your place is still yours."</li>
      </ul>
      <a class="button" href="/code"><Icon name={icons.key_round}/>"I have a ticket code"</a>
      <a href="/screen">"See which numbers are being served"</a>
    </div>
    <SignInForm/>
  </main>
}
