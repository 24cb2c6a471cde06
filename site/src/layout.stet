// What the screens share.
import avatar { Avatar }
import drafts
import icons { Icon }
import widgets/dialog
import widgets/menus
import widgets/toasts
import ../../src/account { Me }
import ./sign_in { SignInAgain }

// Goes around every screen, and around the error page.
pub view Layout(children: view()) {
  <title>"Did We Hear You Right?"</title>
  if Server.session_ended { <SignInAgain/> }

  // An invisible screen keeps its typing and its scroll position.
  <div class.signed-out={Server.session_ended}>children()</div>
  <dialog.ConfirmDialog/>
  <toasts.ToastList/>

  // The last title wins, and the screen's may be private.
  if Server.session_ended { <title>"Sign in again"</title> }
}

// Each screen is in one of these two, which draw the header. Neither may await a query, since the
// error page would then take its place, and have no header.
pub view Shell(children: view()) in Layout {
  live me = Server.account.me()

  <Frame>
    view account() {
      match @me {
        some(some(me)) => <AccountMenu me={me}/>
        some(none) => <a class="button" href="/sign-in" aria-label="Sign in or join">"Sign in"</a>
        none => {}
      }
    }
    children()
    <drafts.UnsavedDrafts/>
  </Frame>
}

// For a screen that's the same for every reader.
pub view PublicShell(children: view()) in Layout { <Frame>children()</Frame> }

view Frame(account: view() = view() {}, children: view()) {
  task live { await Server.follow_changes() }

  <div class="shell">
    <header>
      <a class="brand" href="/"><Icon name={icons.ear}/>"Did We Hear You Right?"</a>
      <div class="row end screen-only">account()</div>
    </header>
    <main class="flow">children()</main>
  </div>
}

view AccountMenu(me: Me) {
  <menus.Menu class="ghost" aria-label="Account">
    view label() {
      <Avatar name={me.name}/>
      <span class="wide-only"><span class="verbatim">{me.name}</span></span>
      <span class="wide-only badge">{me.role.title}</span>
    }
    <menus.MenuLink href="/account">"Your account"</menus.MenuLink>
    if me.role is :admin { <menus.MenuLink href="/people">"People"</menus.MenuLink> }
    <menus.MenuItem on.click={Server.sign_out("/")}>"Sign out"</menus.MenuItem>
  </menus.Menu>
}

// An input and its label. If what's typed is refused, Stet puts the reason after the label, inside
// the div.
pub view Field(label: Str, ...input) {<div><label>{label} <input .../></label></div>}

pub view LongField(label: Str, ...textarea) {
  <div><label>{label} <textarea dir="auto" ...></textarea></label></div>
}
