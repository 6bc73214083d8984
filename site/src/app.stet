// The page. Each screen is a view with an address.
import calls { CallError }
import site
import widgets/dialog
import ../../src/cover
import ../../src/people
import ../../src/releasing
import ./layout { Shell }
import ./account_screen
import ./board_screen
import ./history_screen
import ./island_screen
import ./my_weeks_screen
import ./people_screen
import ./post_screen
import ./practice_screen
import ./reset_screens
import ./sign_in { SignInForm }

const config = site.Config {}

// No screen frees a week until the person has said yes to a warning. Its words are tested in
// src/releasing.tests and src/people.tests.
claim before Server.releasing.give_back(_) { dialog.confirm returned true }
claim before Server.releasing.release(_) { dialog.confirm returned true }
claim before Server.releasing.mark_missed(_) { dialog.confirm returned true }
claim before Server.people.disable(_) { dialog.confirm returned true }

// Nor does one ask for a stand-in, who needs no hard week. Those words are tested in
// src/cover.tests.
claim before Server.cover.call(_, _) { dialog.confirm returned true }
claim before Server.cover.book(_, _, _) { dialog.confirm returned true }

// This takes a screen's place if there's no such address, or if a query that the screen awaits is
// refused.
view ErrorPage(error: CallError) at else in Shell {
  <main class="flow narrow">
    // If a session has just ended, the layout is already offering a sign-in.
    if error.kind is :signed_out and not Server.session_ended {
      <SignInForm/>
    } else {
      <h1>{error.message}</h1>
      <a href="/">"Go to the island's calendar"</a>
    }
  </main>
}
