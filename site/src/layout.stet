// What the screens share.
import avatar { Avatar }
import icons { Icon }
import router
import widgets/dialog
import widgets/toasts
import ../../src/account
import ./sign_in { SignInAgain }

// Goes around every screen.
pub view Layout(children: view()) {
  <title>"Whose Turn"</title>
  if Server.session_ended { <SignInAgain/> }

  // An invisible screen keeps its typing and its scroll position.
  <div class.signed-out={Server.session_ended}>
    children()
    <dialog.ConfirmDialog/>
    <toasts.ToastList/>
  </div>

  // The last title wins, and the screen's may be private.
  if Server.session_ended { <title>"Sign in again"</title> }
}

// Goes around the screens that a visitor can reach. It isn't a layout, since the error page only
// keeps the layouts that it shares with the screen that was refused.
pub view Porch(children: view()) {
  <main class="flow narrow porch">
    <hgroup>
      <p class="wordmark"><Icon name={icons.calendar_heart}/>"Whose Turn"</p>
      <p>"Miss a holiday, and you move up the list for it next time."</p>
    </hgroup>
    children()
  </main>
}

// Goes around the screens that need an account.
pub view Shell(children: view()) in Layout {
  live me = await Server.account.me()
  live section = router.segments().first() else "periods"

  task live { await Server.follow_changes() }

  // Nothing is saved when a closing time passes, so following the changes would miss it.
  task follow_clock {
    loop {
      await sleep(1m)
      Server.refresh()
    }
  }

  <div class="shell">
    <header>
      <a class="brand wordmark" href="/"><Icon name={icons.calendar_heart}/>"Whose Turn"</a>
      <nav>
        <a href="/" aria-current={if @section == "periods" { "page" }}>
          <Icon name={icons.calendar_days}/>"Holidays"
        </a>
        <a href="/record" aria-current={if @section == "record" { "page" }}>
          <Icon name={icons.history}/>"My record"
        </a>
        if @me.is_supervisor {
          <a href="/book" aria-current={if @section == "book" { "page" }}>
            <Icon name={icons.book_open}/>"The book"
          </a>
          <a href="/people" aria-current={if @section == "people" { "page" }}>
            <Icon name={icons.users}/>"People"
          </a>
        }
      </nav>
      <div class="row">
        <a class="account" href="/account" aria-label="Your account">
          <Avatar name={@me.name}/>
          <span class="wide-only">{@me.name}</span>
        </a>
        <button class="ghost small" on.click={Server.sign_out("/")}>"Sign out"</button>
      </div>
    </header>
    <main class="flow">children()</main>
  </div>
}

// An input and its label. If what's typed is refused, Stet puts the reason after the label, inside
// the div.
pub view Field(label: Str, ...input) {<div><label>{label} <input .../></label></div>}

// The buttons at the end of a dialog's form.
pub view FormButtons(save: Str, on.cancel) {
  <footer>
    <button class="primary">{save}</button>
    <button type="button" on.click={on.cancel()}>"Cancel"</button>
  </footer>
}
