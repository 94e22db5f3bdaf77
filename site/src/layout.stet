// The frame around the screens.
import avatar { Avatar }
import drafts
import icons { Icon }
import router
import widgets/dialog
import widgets/menus
import widgets/toasts
import widgets/tooltips
import ../../src/account { Me }
import ./sign_in { SignInAgain }

view Layout(children: view()) {
  live me = await Server.account.me()

  // Trustees can follow a meeting as the secretary records it.
  task live {
    run while @me is not none

    await Server.follow_changes()
  }

  <title>"Minutes and Standing Decisions"</title>
  if Server.session_ended { <SignInAgain/> }

  // An invisible screen keeps its typing and its scroll position.
  <div class="shell" class.signed-out={Server.session_ended}>
    <header>
      <a class="brand" href="/"><Icon name={icons.compass}/>"Minutes & Decisions"</a>
      if @me is some(me) {
        <Navigation me={me}/>
        <AccountMenu me={me}/>
      } else {
        <a class="button ghost end" href="/meetings">"Board sign-in"</a>
      }
    </header>
    children()
    <dialog.ConfirmDialog/>
    <toasts.ToastList/>
    <tooltips.Tooltips/>
  </div>

  // The last title wins, and the screen's may be private.
  if Server.session_ended { <title>"Sign in again"</title> }
}

pub view Wide(children: view()) in Layout {
  <main class="flow">children() <drafts.UnsavedDrafts/></main>
}

pub view Narrow(children: view()) in Layout { <main class="flow narrow">children()</main> }

view Navigation(me: Me) {
  live section = router.segments().first() else ""

  <nav>
    <a href="/" aria-current={if @section is "" | "decisions" { "page" }}>
      <Icon name={icons.scroll_text}/>"Register"
    </a>
    if me.may_read_book {
      <a href="/meetings" aria-current={if @section == "meetings" { "page" }}>
        <Icon name={icons.book_open}/>"Meetings"
      </a>
      <a href="/reviews" aria-current={if @section == "reviews" { "page" }}>
        <Icon name={icons.calendar_clock}/>"Due for review"
      </a>
      <a href="/trustees" aria-current={if @section == "trustees" { "page" }}>
        <Icon name={icons.users}/>"Trustees"
      </a>
    }
    if me.may_record {
      <a href="/people" aria-current={if @section == "people" { "page" }}>
        <Icon name={icons.key_round}/>"Accounts"
      </a>
    }
  </nav>
}

view AccountMenu(me: Me) {
  <div class="row end screen-only">
    <menus.Menu class="ghost" aria-label="Account of {me.name}">
      view label() {
        <Avatar name={me.name}/> <span class="wide-only">{me.name}</span>
      }
      <menus.MenuLink href="/account">"Your account"</menus.MenuLink>
      <menus.MenuItem on.click={Server.sign_out("/")}>"Sign out"</menus.MenuItem>
    </menus.Menu>
  </div>
}
