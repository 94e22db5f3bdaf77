// The page. Each screen is a view with an address, in one of the files that's imported here.
import calls { CallError }
import site
import ./account_screen
import ./decision_screen
import ./layout { Narrow }
import ./meetings_screen
import ./minutes_screen
import ./people_screen
import ./register_screen
import ./reset_screens
import ./reviews_screen
import ./roll_screen
import ./sign_in { SignInForm }

// What a secretary has typed may be closed business, so it doesn't outlast their session.
const config = site.Config { language: "en-GB", erase_unsent_at_sign_out: true }

// This takes a screen's place if there's no such address, or if a query that the screen awaits is
// refused.
view ErrorPage(error: CallError) at else in Narrow {
  // If a session has just ended, the layout is already offering a sign-in.
  if error.kind is :signed_out and not Server.session_ended {
    <SignInForm/>
  } else {
    <h1>"This page can't be shown"</h1>
    <p>{error.message}</p>
    <a href="/">"Go to the register"</a>
  }
}
