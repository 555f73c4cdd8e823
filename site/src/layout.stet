// What the screens share.
import avatar { Avatar }
import drafts
import icons { Icon }
import router
import widgets/dialog
import widgets/toasts
import ../../share/names
import ../../src/account
import ./sign_in { SignInAgain }

// Goes around every screen.
pub view Layout(children: view()) {
  <title>"Panel Votes"</title>
  if Server.session_ended { <SignInAgain/> }

  // An invisible screen keeps its typing and its scroll position.
  <div class.signed-out={Server.session_ended}>children()</div>
  <dialog.ConfirmDialog/>
  <toasts.ToastList/>

  // The last title wins, and the screen's may be private.
  if Server.session_ended { <title>"Sign in again"</title> }
}

// Goes around the screens that need an account.
pub view Shell(children: view()) in Layout {
  live name = await Server.account.my_name()
  live is_clerk = await Server.account.is_clerk()
  live section = router.segments().first() else "cases"

  task live { await Server.follow_changes() }

  <div class="shell">
    <header>
      <Brand/>
      <nav>
        <a href="/" aria-current={if @section is "cases" | "new" { "page" }}>
          <Icon name={icons.gavel}/>
          "Docket"
        </a>
        <a href="/guide" aria-current={if @section == "guide" { "page" }}>
          <Icon name={icons.book_open}/>
          "Guide"
        </a>
        if @is_clerk {
          <a href="/people" aria-current={if @section == "people" { "page" }}>
            <Icon name={icons.users}/>
            "People"
          </a>
        }
      </nav>
      <div class="row">
        <a class="account" href="/account" aria-label="Your account">
          <Avatar name={names.alone(@name)}/>
          <span class="wide-only">{names.alone(@name)}</span>
        </a>
        <button class="ghost small" on.click={Server.sign_out("/")}>"Sign out"</button>
      </div>
    </header>
    <main class="flow">children()<drafts.UnsavedDrafts/></main>
  </div>
}

// Goes around the screens that don't.
pub view Lobby(children: view()) in Layout {
  <main class="flow narrow">
    <Brand/>
    children()
  </main>
}

pub view Brand() {
  <a class="brand" href="/"><Icon name={icons.scale}/>"Panel Votes"</a>
}

// An input and its label. If what's typed is refused, Stet puts the reason after the label, inside
// the div.
pub view Field(label: Str, ...input) {<div><label>{label} <input .../></label></div>}
