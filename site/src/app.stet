// The page. Each screen is a view with an address, in one of the files that's imported here.
import calls { CallError }
import icons { Icon }
import router
import site
import ./layout { Entrance, Layout }
import ./account_screen
import ./apron_screen
import ./booking_screen
import ./bookings_screen
import ./change_screen
import ./people_screen
import ./request_screen
import ./reset_screens
import ./sign_in { SignInForm }
import ./stand_screen
import ./stands_screen
import ./waiting_screen

const config = site.Config {}

// This takes a screen's place if there's no such address, or if a query that the screen awaits is
// refused.
view ErrorPage(error: CallError) at else in Layout {
  // If a session has just ended, the layout is already offering a sign-in.
  if error.kind is :signed_out and not Server.session_ended {
    <Entrance><SignInForm/></Entrance>
  } else {
    <div class="placeholder">
      <Icon name={icons.tower_control}/>
      <h1>{error.message}</h1>
      if not router.segments().is_empty() { <a class="button" href="/">"Go to the bookings"</a> }
    </div>
  }
}
