// What the screens share.
import icons { Icon }
import router
import widgets/dialog
import widgets/toasts
import ../../src/account
import ./device { MarkIfStand }
import ./sign_in { SignInAgain }
import ./stand { SignedOutStand, Stand }

// An error page is drawn without `Layout` if its queries have failed too.
pub var is_drawn = false

// Goes around every screen but /screen and /code. A stand shows its own in their place.
pub view Layout(children: view()) {
  live is_stand = await Server.account.is_stand()
  live is_person = await Server.account.is_person()

  task note_drawn {
    @is_drawn = true
    on_exit(() => { @is_drawn = false })
    await sleep(forever)
  }

  <title>"Step Out of Line"</title>
  <MarkIfStand/>
  if @is_stand and not Server.session_ended {
    <Stand/>
  } else if device.is_stand_here(@is_stand, @is_person) {
    <SignedOutStand/>
  } else {
    if Server.session_ended { <SignInAgain/> }

    // An invisible screen keeps its typing and its scroll position.
    <div class.signed-out={Server.session_ended}>children()</div>
  }
  <dialog.ConfirmDialog/>
  <toasts.ToastList/>

  // The last title wins, and the screen's may be private.
  if Server.session_ended { <title>"Sign in again"</title> }
}

// Goes around the screens that need an account.
pub view Shell(children: view()) in Layout {
  live name = await Server.account.my_name()
  live is_staff = await Server.account.is_staff()

  task live { await Server.follow_changes() }

  <div class="shell">
    <header>
      <a class="brand" href="/"><Icon name={icons.footprints}/>"Step Out of Line"</a>
      <nav>
        if @is_staff {
          <NavLink to="/desk"><Icon name={icons.megaphone}/>"Desk"</NavLink>
          <NavLink to="/log"><Icon name={icons.scroll_text}/>"Log"</NavLink>
          <NavLink to="/people"><Icon name={icons.users}/>"People"</NavLink>
        }
        <NavLink to={if @is_staff { "/ticket" } else { "/" }}>
          <Icon name={icons.ticket}/>"My ticket"
        </NavLink>
        <NavLink to="/screen"><Icon name={icons.tv}/>"Screen"</NavLink>
        <NavLink to="/account"><Icon name={icons.user}/>"Account"</NavLink>
      </nav>
      <div class="row">
        <span class="muted wide-only">{@name}</span>
        <button class="ghost" on.click={Server.sign_out("/")}>"Sign out"</button>
      </div>
    </header>
    children()
  </div>
}

view NavLink(to: Href, children: view()) {
  live here: Text = "/{router.segments().first() else ""}"

  <a href={to} aria-current={if @here == Str(to) { "page" }}>
    children()
  </a>
}

// Goes around a short screen that visitors may see.
pub view Narrow(children: view()) in Layout { <main class="flow narrow">children()</main> }

// An input and its label. If what's typed is refused, Stet puts the reason after the label, inside
// the div.
pub view Field(label: Str, ...input) {<div><label>{label} <input .../></label></div>}

// The two lines of a table's main cell.
pub view Described(title: Str, detail: Str) {
  <div class="described"><strong>{title}</strong><p class="muted">{detail}</p></div>
}
