// The page. Each screen is a view with an address, in one of the files that's imported here.
import calls { CallError }
import site
import ./layout { Shell }
import ./account_screen
import ./archive_screen
import ./ministers_screen
import ./paper_screens
import ./people_screen
import ./pool_screen
import ./questions_screen
import ./record_screen
import ./requests_screen
import ./reset_screens
import ./sign_in { SignInForm }
import ./sitting_screen
import ./sittings_screen
import ./turns_screen
import ./written_list_screen
import ./written_screen

const config = site.Config {}

// This takes a screen's place if there's no such address, or if a query that the screen awaits is
// refused.
view ErrorPage(error: CallError) at else in Shell {
  // If a session has just ended, the layout is already offering a sign-in.
  if error.kind is :signed_out and not Server.session_ended {
    <SignInForm/>
  } else {
    <h1>{error.message}</h1>
    <p><a href="/">"Go to the latest paper"</a></p>
  }
}
