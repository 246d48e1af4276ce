// What the screens share.
import avatar { Avatar }
import icons { Icon }
import router
import widgets/dialog
import widgets/menus
import widgets/toasts
import ../../src/account
import ../../src/queue
import ./sign_in { SignInAgain }

// Goes around every screen.
pub view Layout(children: view()) {
  <title>"Next Check"</title>
  if Server.session_ended { <SignInAgain/> }

  // An invisible screen keeps its typing and its scroll position.
  <div class.signed-out={Server.session_ended}>
    children()
    <dialog.ConfirmDialog/>
    <toasts.ToastList/>
  </div>

  // The last title wins, and the screen's may be private.
  if Server.session_ended { <title>"Sign in again"</title> }
}

// Goes around the screens for resetting a password.
pub view Doorway(children: view()) in Layout {
  <main class="flow narrow doorway">
    <Brand/>
    children()
  </main>
}

// Goes around the screens that need an account.
pub view Shell(children: view()) in Layout {
  live name = await Server.account.my_name()
  live is_technician = await Server.account.is_technician()

  task live { await Server.follow_changes() }

  <div class="shell">
    <header>
      <Brand/>
      if @is_technician { <TechnicianNav/> }
      <div class="row end"><AccountMenu name={@name}/></div>
    </header>
    <main class="flow">children()</main>
  </div>
}

view TechnicianNav() {
  live waiting = Server.queue.waiting_count()
  live section = router.segments().first() else "cases"

  <nav>
    <a href="/desk" aria-current={if @section == "desk" { "page" }}>
      <Icon name={icons.inbox}/>"Desk"
      if @waiting is some(count) and count > 0 {
        <span class="badge" title="Cases waiting for a technician">"{count}"</span>
      }
    </a>
    <a href="/guides" aria-current={if @section == "guides" { "page" }}>
      <Icon name={icons.book_open}/>"Guides"
    </a>
    <a href="/" aria-current={if @section == "cases" { "page" }}>
      <Icon name={icons.wrench}/>"Troubleshoot"
    </a>
    <a href="/people" aria-current={if @section == "people" { "page" }}>
      <Icon name={icons.users}/>"People"
    </a>
  </nav>
}

pub view Brand() {
  <a class="brand" href="/"><Icon name={icons.split}/>"Next Check"</a>
}

view AccountMenu(name: Str) {
  <menus.Menu class="ghost" aria-label="Account menu">
    view label() {
      <Avatar name={name}/>
      <span class="wide-only">{name}</span>
    }
    <menus.MenuLink href="/account">"Your account"</menus.MenuLink>
    <menus.MenuItem on.click={Server.sign_out("/")}>"Sign out"</menus.MenuItem>
  </menus.Menu>
}

pub view BackLink(label: Str, ...a) {<a class="back" ...><Icon name={icons.arrow_left}/>{label}</a>}

// An input and its label. If what's typed is refused, Stet puts the reason after the label, inside
// the div.
pub view Field(label: Str, ...input) {<div><label>{label} <input .../></label></div>}

pub view LongField(label: Str, ...textarea) {
  <div><label>{label} <textarea ...></textarea></label></div>
}

pub view FormButtons(submit: Str, on.cancel) {
  <footer>
    <button type="button" on.click={on.cancel()}>"Cancel"</button>
    <button class="primary">{submit}</button>
  </footer>
}
