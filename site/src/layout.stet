// What the screens share.
import avatar { Avatar }
import drafts
import icons { Icon }
import router
import widgets/dialog
import widgets/toasts
import ../../src/account
import ../../src/referrals
import ./presses
import ./sign_in { SignInAgain }

// Goes around every screen.
pub view Layout(children: view()) {
  <title>"Guidance Beside the Form"</title>
  if Server.session_ended { <SignInAgain/> }

  // An invisible screen keeps its typing and its scroll position.
  <div class.signed-out={Server.session_ended}>children()</div>
  <dialog.ConfirmDialog/>
  <toasts.ToastList/>

  // The last title wins, and the screen's may be private.
  if Server.session_ended { <title>"Sign in again"</title> }
}

// Goes around the screens that a visitor can open.
pub view Lobby(children: view()) in Layout { <main class="flow narrow">children()</main> }

// Goes around the screens that need an account.
pub view Shell(children: view()) in Layout {
  live me = await Server.account.me()

  // A note that's posted reaches every open quote without a reload.
  task live { await Server.follow_changes() }

  <div class="shell">
    <header>
      <a class="brand" href="/"><Icon name={icons.signpost}/>"Guidance"</a>
      <nav>
        <NavLink section="quotes" href="/"><Icon name={icons.folder_open}/>"My quotes"</NavLink>
        <NavLink section="try" href="/try"><Icon name={icons.flask_conical}/>"What if"</NavLink>
        <NavLink section="notes" href="/notes"><Icon name={icons.book_open}/>"Notes"</NavLink>
        if @me.is_underwriter {
          <ReferralsLink/>
          <NavLink section="form" href="/form"><Icon name={icons.list_checks}/>"Form"</NavLink>
          <NavLink section="people" href="/people"><Icon name={icons.users}/>"People"</NavLink>
        }
      </nav>
      <div class="row">
        <a class="account-link" href="/account" aria-label="Your account">
          <Avatar name={@me.name}/>
          <span class="wide-only">{@me.name}</span>
        </a>
        <button class="ghost small" on.click={Server.sign_out("/")}>"Sign out"</button>
      </div>
    </header>
    // The header never moves, and Sign out can't wait for a save.
    <main class="flow" on.mousedown={presses.begin()}><drafts.UnsavedDrafts/>children()</main>
  </div>
}

view NavLink(section: Str, children: view(), ...a) {
  <a aria-current={if (router.segments().first() else "quotes") == section { "page" }} ...>
    children()
  </a>
}

view ReferralsLink() {
  live waiting = Server.referrals.waiting_count()

  <NavLink section="referrals" href="/referrals">
    <Icon name={icons.inbox}/>
    "Referrals"
    if @waiting is some(count) and count > 0 {
      <span class="badge primary waiting-count">
        {count.with_commas()}<span class="sr-only">" waiting"</span>
      </span>
    }
  </NavLink>
}

// This only saves an agent from filling in a form that the server would refuse.
pub view UnderwriterShell(children: view()) in Shell {
  live me = await Server.account.me()

  if @me.is_underwriter {
    children()
  } else {
    <p class="empty">"Only underwriters can open this page."</p>
  }
}

// An input and its label. If what's typed is refused, Stet puts the reason after the label, inside
// the div.
pub view Field(label: Str, ...input) {<div><label>{label} <input .../></label></div>}
