// What the screens share.
import avatar { Avatar }
import icons { Icon }
import router
import widgets/dialog
import widgets/toasts
import ../../src/account
import ./sign_in { SignInAgain }

// Goes around every screen.
pub view Layout(children: view()) {
  <title>"Land of Complex Primes"</title>
  if Server.session_ended { <SignInAgain/> }

  // An invisible screen keeps its typing and its scroll position.
  <div class.signed-out={Server.session_ended}>children()</div>
  <dialog.ConfirmDialog/>
  <toasts.ToastList/>

  // The last title wins, and the screen's may be private.
  if Server.session_ended { <title>"Sign in again"</title> }
}

// For a form that a visitor can use.
pub view VisitorForm(children: view()) in Layout { <main class="flow narrow">children()</main> }

// Goes around the screens that need an account.
pub view Shell(children: view()) in Layout {
  live name = await Server.account.my_name()

  task live { await Server.follow_changes() }

  <div class="shell">
    <header>
      <Brand/>
      <nav>
        <a href="/" aria-current={if router.segments().is_empty() { "page" }}>
          <Icon name={icons.map}/>
          "Games"
        </a>
        <a href="/new" aria-current={if router.segments() == ["new"] { "page" }}>
          <Icon name={icons.plus}/>
          "New game"
        </a>
        <a href="/rules"><Icon name={icons.book_open}/>"How to play"</a>
      </nav>
      <div class="row">
        <a class="me" href="/account" aria-label="Your account">
          <Avatar name={@name}/>
          <span class="wide-only">{@name}</span>
        </a>
        // This waits for unfinished saves itself, and holds even if the tab is closed meanwhile.
        <button class="ghost small" on.click={Server.sign_out("/")}>"Sign out"</button>
      </div>
    </header>
    children()
  </div>
}

// For a member's form.
pub view MemberForm(children: view()) in Shell { <main class="flow narrow">children()</main> }

pub view Brand() {
  <a class="brand" href="/">
    <svg class="logo" viewBox="0 0 22 22" aria-hidden="true">
      <rect class="seat-0" x="0" y="0" width="10" height="10" rx="2"/>
      <circle class="seat-1" cx="17" cy="5" r="5"/>
      <circle class="seat-2" cx="5" cy="17" r="5"/>
      <rect class="seat-3" x="12" y="12" width="10" height="10" rx="2"/>
    </svg>
    "Land of Complex Primes"
  </a>
}

// An input and its label. If what's typed is refused, Stet puts the reason after the label, inside
// the div.
pub view Field(label: Str, ...input) {<div><label>{label} <input .../></label></div>}
