// The page. Each screen is a view with an address. To add one, write it in a file of its own and
// import that file here.
import calls { CallError }
import site
import ./airport_screen
import ./claim_forms
import ./layout { Layout }
import ./account_screen
import ./home_screen
import ./log_tray_screen
import ./my_claim_screen
import ./my_claims_screen
import ./people_screen
import ./queue_screen
import ./reset_screens
import ./review_screen
import ./to_clear_screen
import ./tray_screens
import ./trays_screen
import ./walk_in_screens
import ./welcome { Welcome }

// The page's settings. A checkpoint's tablet is shared, so unsent typing goes at a sign-out.
const config = site.Config { erase_unsent_at_sign_out: true }

// This takes a screen's place if there's no such address, or if a query that the screen awaits is
// refused.
view ErrorPage(error: CallError) at else in Layout {
  // If a session has just ended, the layout is already offering a sign-in.
  if error.kind is :signed_out and not Server.session_ended {
    <Welcome/>
  } else {
    <main class="flow narrow">
      <h1>{error.message}</h1>
      <a href="/">"Go to the first page"</a>
    </main>
  }
}
