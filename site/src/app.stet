// The page. Each screen is a view with an address, in one of the files that's imported here.
import calls { CallError }
import site
import ../../src/decisions
import ./layout { Porch, Shell }
import ./account_screen
import ./approve_button
import ./book_editor
import ./book_screen
import ./books_screen
import ./calendar_screen
import ./decision_form
import ./discount_editor
import ./discount_screen
import ./discounts_screen
import ./people_screen
import ./reset_screens
import ./sign_in { SignInForm }
import ./store_editor
import ./stores_screen

// The page's settings, which an ordinary app leaves as they are.
const config = site.Config {}

// Only these decide, and each proves that it sends the version that the manager opened or ticked.
claim never uses decisions.approve except [decision_form.DecisionForm, approve_button.ApproveButton]
claim never uses decisions.decline except [decision_form.DecisionForm]

// This takes a screen's place if there's no such address, or if a query that the screen awaits is
// refused.
view ErrorPage(error: CallError) at else in Shell {
  // If a session has just ended, the layout is already offering a sign-in.
  if error.kind is :signed_out and not Server.session_ended {
    <Porch><SignInForm/></Porch>
  } else {
    <div class="empty"><h2>{error.message}</h2><a href="/">"Go to the calendar"</a></div>
  }
}
