// The page. Each screen is a view with an address. To add one, write it in a file of its own and
// import that file here.
import calls { CallError }
import site
import ./account_screen
import ./finds_screen
import ./home_screen
import ./item_screen
import ./layout { Narrow }
import ./listing_forms
import ./overview_screen
import ./people_screen
import ./reset_screens
import ./sale_forms
import ./sale_screen
import ./sign_in { SignInForm }

const config = site.Config {}

// This takes a screen's place if there's no such address, or if a query that the screen awaits is
// refused.
view ErrorPage(error: CallError) at else in Narrow {
  // If a session has just ended, the layout is already offering a sign-in.
  if error.kind is :signed_out and not Server.session_ended {
    <SignInForm/>
  } else {
    <div class="empty">
      <h1>{error.message}</h1>
      <a class="button" href="/">"See the sales"</a>
    </div>
  }
}
