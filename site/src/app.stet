// The page. Each screen is a view with an address. To add one, write it in a file of its own and
// import that file here.
import calls { CallError }
import site
import ./account_screen
import ./board_screen
import ./career_screen
import ./desk_screen
import ./history_screen
import ./layout { Brand, Layout }
import ./people_screen
import ./race_screen
import ./reset_screens
import ./results_screen
import ./rules_screen
import ./runners_screen
import ./sheet_screen
import ./sign_in { SignInForm }
import ./submit_screen
import ./time_screen

// The page's settings, which an ordinary app leaves as they are.
const config = site.Config {}

// This takes a screen's place if there's no such address, or if a query that the screen awaits is
// refused.
view ErrorPage(error: CallError) at else in Layout {
  <div class="shell">
    <header><Brand/></header>
    <main class="flow narrow">
      // If a session has just ended, the layout is already offering a sign-in.
      if error.kind is :signed_out and not Server.session_ended {
        <SignInForm/>
      } else {
        <h1>{error.message}</h1>
        <a href="/">"Go to the record board"</a>
      }
    </main>
  </div>
}
