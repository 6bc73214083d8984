// The page. Each screen is a view with an address.
import calls { CallError }
import site
import ./layout { Shell }
import ./account_screen
import ./board_screen
import ./history_screen
import ./island_screen
import ./my_weeks_screen
import ./people_screen
import ./post_screen
import ./practice_screen
import ./reset_screens
import ./sign_in { SignInForm }

const config = site.Config {}

// This takes a screen's place if there's no such address, or if a query that the screen awaits is
// refused.
view ErrorPage(error: CallError) at else in Shell {
  <main class="flow narrow">
    // If a session has just ended, the layout is already offering a sign-in.
    if error.kind is :signed_out and not Server.session_ended {
      <SignInForm/>
    } else {
      <h1>{error.message}</h1>
      <a href="/">"Go to the island's calendar"</a>
    }
  </main>
}
