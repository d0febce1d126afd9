// The page. Each screen is a view with an address. To add one, write it in a file of its own and
// import that file here.
import calls { CallError }
import site
import ./layout { Layout }
import ./account_screen
import ./check_screens
import ./languages_screen
import ./next_wording_forms
import ./overview_screen
import ./people_screen
import ./phrase_form
import ./phrase_screen
import ./phrasebook_screen
import ./reset_screens
import ./review_queue_screen
import ./review_screen
import ./sign_in { SignInForm }
import ./translate_screens
import ./work_screen

// The page's settings, which an ordinary app leaves as they are.
const config = site.Config {}

// This takes a screen's place if there's no such address, or if a query that the screen awaits is
// refused.
view ErrorPage(error: CallError) at else in Layout {
  // If a session has just ended, the layout is already offering a sign-in.
  if error.kind is :signed_out and not Server.session_ended {
    <SignInForm/>
  } else {
    <h1>{error.message}</h1>
    <nav class="row">
      <a href="/">"Go to the phrasebook"</a> <a href="/work">"Go to your work"</a>
    </nav>
  }
}
