// What goes around the screens.
import avatar { Avatar }
import icons { Icon }
import router
import widgets/dialog
import widgets/menus
import widgets/toasts
import ../../src/account { Me }
import ./sign_in { SignInAgain }

// Goes around every screen, including the sign-in form.
pub view Layout(children: view()) {
  <title>"Next Turn"</title>
  if Server.session_ended { <SignInAgain/> }

  // An invisible screen keeps its typing and its scroll position.
  <div class.signed-out={Server.session_ended}>
    children()
    <dialog.ConfirmDialog/>
    <toasts.ToastList/>
  </div>

  // The last title wins, and the screen's may be private.
  if Server.session_ended { <title>"Sign in again"</title> }
}

// Goes around the screens that need an account.
pub view Shell(children: view()) in Layout {
  live me = await Server.account.me()

  task live { await Server.follow_changes() }

  <div class="shell">
    <header>
      <a class="brand" href="/"><img src="/pumpjack.svg" alt=""/>"Next Turn"</a>
      <nav>
        <NavLink to="/" section="jobs" icon={icons.calendar_days} label="Jobs"/>
        <NavLink to="/lines" section="lines" icon={icons.list_ordered} label="Lines"/>
        if @me.is_trainee {
          <NavLink to="/logbook" section="logbook" icon={icons.notebook_pen} label="My logbook"/>
        }
        <NavLink to="/trainees" section="trainees" icon={icons.hard_hat} label="Trainees"/>
        <NavLink to="/past" section="past" icon={icons.archive} label="Past jobs"/>
        if @me.is_senior {
          <NavLink to="/people" section="people" icon={icons.users} label="People"/>
        }
      </nav>
      <AccountMenu me={@me}/>
    </header>
    <main class="flow">children()</main>
  </div>
}

view NavLink(to: Href, section: Str, icon: icons.Drawing, label: Str) {
  live is_current = (router.segments().first() else "jobs") == section

  <a href={to} aria-current={if @is_current { "page" }}>
    <Icon name={icon}/>{label}
  </a>
}

view AccountMenu(me: Me) {
  <menus.Menu class="ghost account-menu" aria-label="Account">
    view label() {
      <Avatar name={me.name}/>
      <span class="wide-only">{me.name}</span>
    }
    <menus.MenuLink href="/account">"Your account"</menus.MenuLink>
    <menus.MenuItem on.click={Server.sign_out("/")}>"Sign out"</menus.MenuItem>
  </menus.Menu>
}

// An input and its label. If what's typed is refused, Stet puts the reason after the label, inside
// the div.
pub view Field(label: Str, ...input) {<div><label>{label} <input .../></label></div>}
