// The page. Each screen is a view with an address, in one of the files that's imported here.
import calls { CallError }
import site
import ./layout { Entrance, Layout }
import ./account_screen
import ./apron_screen
import ./booking_screen
import ./bookings_screen
import ./change_screen
import ./people_screen
import ./request_screen
import ./reset_screens
import ./sign_in { SignInForm }
import ./stand_screen
import ./stands_screen

const config = site.Config {}

// This takes a screen's place if there's no such address, or if a query that the screen awaits is
// refused.
view ErrorPage(error: CallError) at else in Layout {
  <Entrance>
    // If a session has just ended, the layout is already offering a sign-in.
    if error.kind is :signed_out and not Server.session_ended {
      <SignInForm/>
    } else {
      <Refusal message={error.message}/>
    }
  </Entrance>
}

view Refusal(message: Str) {
  // Someone who is waiting for an agency gets their screen as soon as they're let in.
  task live { await Server.follow_changes() }

  <h1 class="refusal">{message}</h1>
  <div class="row">
    <a class="button" href="/">"Go to the bookings"</a>
    <button class="ghost" on.click={Server.sign_out("/")}>"Sign out"</button>
  </div>
}
