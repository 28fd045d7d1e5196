// The page. Each screen is a view with an address, in one of the files that's imported here.
import calls { CallError }
import site
import ./layout { Lobby }
import ./account_screen
import ./form_screen
import ./library_screen
import ./note_editor
import ./people_screen
import ./quote_screen
import ./quotes_screen
import ./refer_screen
import ./referrals_screen
import ./reset_screens
import ./sign_in { Welcome }
import ./try_screen

// The advice is confidential, so a draft of it mustn't wait on the device for the next person.
const config = site.Config { erase_unsent_at_sign_out: true }

// This takes a screen's place if there's no such address, or if a query that the screen awaits is
// refused.
view ErrorPage(error: CallError) at else in Lobby {
  // If a session has just ended, the layout is already offering a sign-in.
  if error.kind is :signed_out and not Server.session_ended {
    <Welcome/>
  } else {
    <h1>{error.message}</h1>
    <a href="/">"Go to my quotes"</a>
  }
}
