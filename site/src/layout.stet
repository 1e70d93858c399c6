// The frames that go around the screens.
import avatar { Avatar }
import drafts
import icons { Icon }
import router
import widgets/dialog
import widgets/menus
import widgets/toasts
import widgets/tooltips
import ../../src/account { Me }
import ./sign_in { SignInAgain }

// Goes around every screen.
pub view Layout(children: view()) {
  <title>"Nights in the Yard"</title>
  if Server.session_ended { <SignInAgain/> }

  // An invisible screen keeps its typing and its scroll position.
  <div class.signed-out={Server.session_ended}>children()</div>

  // The last title wins, and the screen's may be private.
  if Server.session_ended { <title>"Sign in again"</title> }
}

// Goes around the screens that need no account.
pub view Plain(children: view()) in Layout { <main class="flow narrow">children()</main> }

// Goes around the screens that do.
pub view Shell(children: view()) in Layout {
  live me = await Server.account.me()

  task live { await Server.follow_changes() }

  <div class="shell side">
    <header class="dark">
      <a class="brand" href="/"><Icon name={icons.moon_star}/>"Nights in the Yard"</a>
      <nav>
        if @me.role is :guard {
          <NavLink section="rounds"><Icon name={icons.clipboard_list}/>"My lists"</NavLink>
        }
        if @me.role is :manager | :carrier {
          <NavLink section="yard"><Icon name={icons.chart_gantt}/>"Yard"</NavLink>
          <NavLink section="trailers"><Icon name={icons.truck}/>"Trailers"</NavLink>
        }
        if @me.role is :manager {
          <NavLink section="lists"><Icon name={icons.clipboard_check}/>"Lists"</NavLink>
          <NavLink section="typos"><Icon name={icons.spell_check}/>"Typos"</NavLink>
          <NavLink section="billing"><Icon name={icons.receipt_text}/>"Billing"</NavLink>
          <NavLink section="people"><Icon name={icons.users}/>"People"</NavLink>
          <NavLink section="settings"><Icon name={icons.settings}/>"Settings"</NavLink>
        }
        if @me.carrier is some(carrier) {
          <a href="/billing/{carrier.id}" aria-current={if is_in("billing") { "page" }}>
            <Icon name={icons.receipt_text}/>"Statement"
          </a>
        }
      </nav>
      <div class="row"><AccountMenu me={@me}/></div>
    </header>
    <main class="flow">
      children()
      <drafts.UnsavedDrafts/>
    </main>
  </div>
  <dialog.ConfirmDialog/>
  <toasts.ToastList/>
  <tooltips.Tooltips/>
}

fn is_in(section: Str) -> Bool { router.segments().first() == section }

view NavLink(section: Str, children: view()) {
  <a href="/{section}" aria-current={if is_in(section) { "page" }}>
    children()
  </a>
}

view AccountMenu(me: Me) {
  <menus.Menu class="ghost account" aria-label="Account">
    view label() {
      <Avatar name={me.name}/>
      <span class="wide-only">{me.name} <small>{me.carrier?.name else me.role.title}</small></span>
    }
    <menus.MenuLink href="/account">"Your account"</menus.MenuLink>
    <menus.MenuItem on.click={Server.sign_out("/")}>"Sign out"</menus.MenuItem>
  </menus.Menu>
}

// An input and its label. If what's typed is refused, Stet puts the reason after the label, inside
// the div.
pub view Field(label: Str, ...input) {<div><label>{label} <input .../></label></div>}
