// What the screens share.
import avatar { Avatar }
import drafts
import icons { Icon }
import widgets/dialog
import widgets/menus
import widgets/toasts
import ../../src/account { Me }
import ./sign_in { SignInAgain }

// Goes around every screen, and around the error page.
pub view Layout(children: view()) {
  <title>"Did We Hear You Right?"</title>
  if Server.session_ended { <SignInAgain/> }

  // An invisible screen keeps its typing and its scroll position.
  <div class.signed-out={Server.session_ended}>children()</div>
  <dialog.ConfirmDialog/>
  <toasts.ToastList/>

  // The last title wins, and the screen's may be private.
  if Server.session_ended { <title>"Sign in again"</title> }
}

pub view Shell(children: view()) in Layout {
  live me = await Server.account.me()

  task live { await Server.follow_changes() }

  <div class="shell">
    <header>
      <Brand/>
      <div class="row end screen-only">
        if @me is some(me) {
          <AccountMenu me={me}/>
        } else {
          <a class="button" href="/sign-in" aria-label="Sign in or join">"Sign in"</a>
        }
      </div>
    </header>
    <main class="flow">
      children()
      <drafts.UnsavedDrafts/>
    </main>
  </div>
}

pub view Brand() {
  <a class="brand" href="/"><Icon name={icons.ear}/>"Did We Hear You Right?"</a>
}

view AccountMenu(me: Me) {
  <menus.Menu class="ghost" aria-label="Account">
    view label() {
      <Avatar name={me.name}/>
      <span class="wide-only">{me.name}</span>
      <span class="wide-only badge">{me.role.title}</span>
    }
    <menus.MenuLink href="/account">"Your account"</menus.MenuLink>
    if me.role is :admin { <menus.MenuLink href="/people">"People"</menus.MenuLink> }
    <menus.MenuItem on.click={Server.sign_out("/")}>"Sign out"</menus.MenuItem>
  </menus.Menu>
}

// An input and its label. If what's typed is refused, Stet puts the reason after the label, inside
// the div.
pub view Field(label: Str, ...input) {<div><label>{label} <input .../></label></div>}

pub view LongField(label: Str, ...textarea) {
  <div><label>{label} <textarea ...></textarea></label></div>
}
