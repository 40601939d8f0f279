// The page. Each screen is a view with an address, in one of the files that's imported here.
import calls { CallError }
import site
import widgets/dialog
import ./layout { Doorway, Layout }
import ./account_screen
import ./board_screen
import ./booking_screen
import ./fixes_screen
import ./home_screen
import ./job_screen
import ./people_screen
import ./reset_screens
import ./rider_screen
import ./search_screen
import ./sign_in { SignInForm }
import ./waste_screen

// A tap outside one of these closes it, and loses what was typed. Use dialog.AlertDialog.
claim never uses dialog.Dialog
claim never uses dialog.Sheet

const config = site.Config {}

// This takes a screen's place if there's no such address, or if a query that the screen awaits is
// refused.
view ErrorPage(error: CallError) at else in Layout {
  <Doorway>
    // If a session has just ended, the layout is already offering a sign-in.
    if error.kind is :signed_out and not Server.session_ended {
      <SignInForm/>
    } else {
      <h1>{error.message}</h1>
      <a href="/">"Back to your work"</a>
    }
  </Doorway>
}
