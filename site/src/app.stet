// The page. Each screen is a view with an address. To add one, write it in a file of its own and
// import that file here.
import calls { CallError }
import site
import ./layout { Layout }
import ./account_screen
import ./amending_screen
import ./approaches_screen
import ./cover { Cover }
import ./crop_screen
import ./grower_forms
import ./grower_screen
import ./growers_screen
import ./moving_screen
import ./overview_screen
import ./people_screen
import ./offer_forms
import ./offer_screen
import ./plan_screens
import ./reset_screens
import ./signing_screen
import ./sign_in { SignInForm }

// The page's settings.
const config = site.Config {}

// This takes a screen's place if there's no such address, or if a query that the screen awaits is
// refused.
view ErrorPage(error: CallError) at else in Layout {
  // If a session has just ended, the layout is already offering a sign-in.
  if error.kind is :signed_out and not Server.session_ended {
    <main class="porch"><Cover/><SignInForm/></main>
  } else {
    <div class="empty">
      <h1>{error.message}</h1>
      <a href="/">"Go to the crops"</a>
    </div>
  }
}
