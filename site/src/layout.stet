// What the screens share.
import icons { Icon }
import router
import widgets/dialog
import widgets/toasts
import widgets/tooltips
import ../../src/account
import ./sign_in { SignInAgain }

// Goes around every screen.
pub view Layout(children: view()) {
  <title>"Park or Drop and Go"</title>
  if Server.session_ended { <SignInAgain/> }

  // An invisible screen keeps its typing and its scroll position.
  <div class.signed-out={Server.session_ended}>
    children()
    <dialog.ConfirmDialog/>
    <toasts.ToastList/>
    <tooltips.Tooltips/>
  </div>

  // The last title wins, and the screen's may be private.
  if Server.session_ended { <title>"Sign in again"</title> }
}

// Goes around the screens that need an account.
pub view Shell(children: view()) in Layout {
  live name = await Server.account.my_name()
  live is_coordinator = await Server.account.is_staff()

  task live { await Server.follow_changes() }

  // Aircraft arrive and leave as time passes, though nobody has changed anything.
  task follow_clock {
    loop {
      await sleep(1m)
      Server.refresh()
    }
  }

  <div class="shell">
    <header>
      <a class="brand" href="/"><Icon name={icons.plane_landing}/>"Park or Drop and Go"</a>
      <nav>
        <a href="/" aria-current={current_if("")}><Icon name={icons.book_open}/>"Bookings"</a>
        <a href="/waiting" aria-current={current_if("waiting")}>
          <Icon name={icons.hourglass}/>"Waiting list"
        </a>
        <a href="/apron" aria-current={current_if("apron")}>
          <Icon name={icons.chart_gantt}/>"Apron"
        </a>
        <a href="/stands" aria-current={current_if("stands")}>
          <Icon name={icons.square_parking}/>"Stands"
        </a>
        if @is_coordinator {
          <a href="/people" aria-current={current_if("people")}>
            <Icon name={icons.users}/>"People"
          </a>
        }
      </nav>
      <div class="row">
        <a class="button ghost" href="/account" aria-label="Your account">
          <Icon name={icons.circle_user}/><span class="wide-only">{@name}</span>
        </a>
        <button class="ghost" aria-label="Sign out" on.click={Server.sign_out("/")}>
          <Icon name={icons.log_out}/><span class="wide-only">"Sign out"</span>
        </button>
      </div>
    </header>
    <main class="flow">children()</main>
  </div>
}

fn current_if(section: Str) -> Literal? {
  if (router.segments().first() else "") == section { "page" } else { none }
}

// Goes around the forms for signing in, and says what the site is for.
pub view Entrance(children: view()) {
  <div class="entrance">
    <aside>
      <p class="wordmark"><Icon name={icons.plane_landing}/>"Park or Drop and Go"</p>
      <p class="pitch">"The island's summer parking book."</p>
      <p>
        "Ask for a stand for the whole stay. If the apron is full, get one short stop to drop off your passengers and another to collect them."
      </p>
    </aside>
    <main class="stack">children()</main>
  </div>
}

pub view EntranceLayout(children: view()) in Layout { <Entrance>children()</Entrance> }

// An input and its label. If what's typed is refused, Stet puts the reason after the label, inside
// the div.
pub view Field(label: Str, ...input) {<div><label>{label} <input .../></label></div>}
