// The page. Each screen is a view with an address. To add one, write it in a file of its own and
// import that file here.
import calls { CallError }
import site
import ./layout { Branded, Layout }
import ./account_screen
import ./channels_screen
import ./mast_screen
import ./masts_screen
import ./people_screen
import ./radios_screen
import ./reset_screens
import ./sign_in { SignInForm }

// The page's settings.
const config = site.Config {}

// This takes a screen's place if there's no such address, or if a query that the screen awaits is
// refused.
view ErrorPage(error: CallError) at else in Layout {
  <Branded>
    // If a session has just ended, the layout is already offering a sign-in.
    if error.kind is :signed_out and not Server.session_ended {
      <SignInForm/>
    } else {
      <div class="empty">
        <h1>{error.message}</h1>
        <a href="/">"Go to the masts"</a>
      </div>
    }
  </Branded>
}
