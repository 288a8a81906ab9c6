// The frame around the screens.
import avatar { Avatar }
import drafts
import icons { Icon }
import router
import widgets/dialog
import widgets/menus
import widgets/toasts
import ../../src/account { Me }
import ./sign_in { SignInAgain }

// Goes around every screen.
pub view Layout(children: view()) {
  <title>"How Buyers Grade Our Teak"</title>
  if Server.session_ended { <SignInAgain/> }

  // An invisible screen keeps its typing and its scroll position.
  <div class.signed-out={Server.session_ended}>
    children()
    <dialog.ConfirmDialog/>
    <toasts.ToastList/>
  </div>

  // The last title wins, and the screen's may be private.
  if Server.session_ended { <title>"Sign in again"</title> }
}

// Goes around the screens that a visitor can open.
pub view Lobby(children: view()) in Layout { <main class="stack lobby">children()</main> }

// Goes around the screens that need an account.
pub view Shell(children: view()) in Layout {
  live me = await Server.account.me()
  live is_open = @me.rights.has(:take_part) or router.segments().first() == "account"

  task live { await Server.follow_changes() }

  <div class="shell">
    <header>
      <a class="brand" href="/"><Icon name={icons.trees}/>"Our Teak"</a>
      if @me.rights.has(:take_part) { <Sections me={@me}/> }
      <AccountMenu name={@me.name}/>
    </header>
    <main class="flow">
      <drafts.UnsavedDrafts/>
      if @is_open { children() } else { <Waiting name={@me.name}/> }
    </main>
  </div>
}

view Waiting(name: Str) {
  <div class="empty">
    <Icon name={icons.hourglass}/>
    <h1>"Welcome, {name}"</h1>
    <p>"Ask the cooperative's manager to let you in. This page will open as soon as they do."</p>
  </div>
}

view Sections(me: Me) {
  <nav>
    <a href="/" aria-current={current("")}><Icon name={icons.scale}/>"Compare"</a>
    <a href="/logs" aria-current={current("logs")}><Icon name={icons.cylinder}/>"My logs"</a>
    <a href="/sales" aria-current={current("sales")}><Icon name={icons.receipt_text}/>"Sales"</a>
    <a href="/buyers" aria-current={current("buyers")}><Icon name={icons.truck}/>"Buyers"</a>
    if me.rights.has(:see_all_logs) {
      <a href="/grading" aria-current={current("grading")}><Icon name={icons.stamp}/>"Grading"</a>
    }
    if me.rights.has(:manage_people) {
      <a href="/people" aria-current={current("people")}><Icon name={icons.users}/>"People"</a>
    }
  </nav>
}

fn current(section: Str) -> Literal? {
  if (router.segments().first() else "") == section { "page" } else { none }
}

view AccountMenu(name: Str) {
  <div class="row">
    <menus.Menu class="ghost" aria-label="Account">
      view label() {
        <Avatar name={name}/>
        <span class="wide-only">{name}</span>
      }
      <menus.MenuLink href="/account">"Change password"</menus.MenuLink>
      <menus.MenuItem on.click={Server.sign_out("/")}>"Sign out"</menus.MenuItem>
    </menus.Menu>
  </div>
}

// An input and its label. If what's typed is refused, Stet puts the reason after the label, inside
// the div.
pub view Field(label: Str, ...input) {<div><label>{label} <input .../></label></div>}

// The buttons at the foot of a form. Cancel discards any draft that the form has kept.
pub view SaveOrCancel(on.cancel) {
  <footer>
    <button
      type="button"
      on.click={
        form.reset()
        on.cancel()
      }
    >
      "Cancel"
    </button>
    <button class="primary">"Save"</button>
  </footer>
}
