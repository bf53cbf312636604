// The page. Each screen is a view with an address.
import calls { CallError }
import site
import ./account_screen
import ./changes_screen
import ./draw_screen
import ./home_screen
import ./item_screen
import ./items_screen
import ./layout { Layout }
import ./people_screen
import ./ranking_screen
import ./register_screen
import ./reset_screens
import ./sign_in { Welcome }
import ./tree_screen

// The page's settings, which an ordinary app leaves as they are.
const config = site.Config {}

// This takes a screen's place if there's no such address, or if a query that the screen awaits is
// refused.
view ErrorPage(error: CallError) at else in Layout {
  // If a session has just ended, the layout is already offering a sign-in.
  if error.kind is :signed_out and not Server.session_ended {
    <Welcome/>
  } else {
    <main class="flow narrow porch">
      <h1>{error.message}</h1>
      <a href="/">"Go to the front page"</a>
    </main>
  }
}
