// A paper ticket's number and code, which are shown just once.
import icons { Icon }
import ../../share/slip { Slip }
import ./app_address { AppAddress }
import ./stubs { Stub }

pub view PrintedSlip(slip: Slip, heading: Str, on.done) {
  <div class="stack issued">
    <hgroup>
      <h2>{heading}</h2>
      <p>
        "Enter the code at this address to follow the ticket or step out. It's shown only once."
      </p>
    </hgroup>
    <div class="slip">
      <p class="big-number"><Stub number={slip.number}/></p>
      <p class="code">{slip.code}</p>
      <p><AppAddress/></p>
    </div>
    <button class="big" on.click={Window.print()}><Icon name={icons.printer}/>"Print"</button>
    <button class="primary big" autofocus on.click={on.done()}>"Done"</button>
  </div>
}
