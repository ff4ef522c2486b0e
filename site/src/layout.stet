// What the screens share.
import avatar { Avatar }
import drafts
import icons { Icon }
import router
import widgets/dialog
import widgets/toasts
import ./names { MemberName }
import ./sign_in { SignInAgain }
import ../../src/account

// Goes around every screen, including the sign-in form.
pub view Layout(children: view()) {
  <title>"The Panel in Between"</title>
  if Server.session_ended { <SignInAgain/> }

  // An invisible screen keeps its typing and its scroll position.
  <div class.signed-out={Server.session_ended}>children()</div>

  // The last title wins, and the screen's may be private.
  if Server.session_ended { <title>"Sign in again"</title> }
}

// Goes around the screens that need an account.
pub view Shell(children: view()) in Layout {
  live name = await Server.account.my_name()
  live is_staff = await Server.account.is_staff()
  live section = router.segments().first() else ""

  // Shows what the other writers do, as they do it.
  task live { await Server.follow_changes() }

  <div class="shell">
    <header>
      <a class="brand" href="/"><Logo/><span class="wide-only">"The Panel in Between"</span></a>
      <nav>
        <a href="/" aria-current={if @section == "" or @section == "strips" { "page" }}>
          <Icon name={icons.library}/>
          "Strips"
        </a>
        <a href="/host" aria-current={if @section == "host" { "page" }}>
          <Icon name={icons.square_plus}/>
          "Host a strip"
        </a>
        if @is_staff {
          <a href="/people" aria-current={if @section == "people" { "page" }}>
            <Icon name={icons.users}/>
            "People"
          </a>
        }
      </nav>
      <div class="row">
        <a class="account" href="/account" aria-label="Your account">
          <Avatar name={@name}/>
          <span class="wide-only"><MemberName name={@name}/></span>
        </a>
        <button class="ghost" on.click={Server.sign_out("/")}>"Sign out"</button>
      </div>
    </header>
    <main class="flow">
      children()
      <drafts.UnsavedDrafts/>
    </main>
  </div>
  <dialog.ConfirmDialog/>
  <toasts.ToastList/>
}

// Goes around the screens for choosing a password, which a visitor can open.
pub view Doorway(children: view()) in Layout { <main class="flow narrow">children()</main> }

// Three panels, of which the middle one is still to be written.
pub view Logo() {
  <svg class="logo" viewBox="0 0 44 20" role="img" aria-label="Three panels">
    <rect x="1" y="2" width="12" height="16" rx="1" fill="#ffd23f"/>
    <rect x="16" y="2" width="12" height="16" rx="1" fill="none" stroke-dasharray="3 2"/>
    <rect x="31" y="2" width="12" height="16" rx="1" fill="#ff7a66"/>
  </svg>
}

// An input and its label. If what's typed is refused, Stet puts the reason after the label, inside
// the div.
pub view Field(label: Str, ...input) {<div><label>{label} <input .../></label></div>}
