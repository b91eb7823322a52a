// The page. Each screen is a view with an address, in one of the files that's imported here.
import calls { CallError }
import router
import site
import ./layout { Layout }
import ./opening_notice { FailedVisit }
import ./porch { Porch }
import ./account_screen
import ./board_screen
import ./contacts_screen
import ./deals_screen
import ./offer_screen
import ./people_screen
import ./post_screen
import ./reset_screens
import ./sign_in { SignInForm }

// The page's settings, which an ordinary app leaves as they are.
const config = site.Config {}

// This takes a screen's place if there's no such address, or if a query that the screen awaits is
// refused.
view ErrorPage(error: CallError) at else in Layout {
  // Someone who has to sign in is still on their way.
  if error.kind is not :signed_out { <FailedVisit key={router.shown_url()}/> }

  // If a session has just ended, the layout is already offering a sign-in.
  if error.kind is :signed_out and not Server.session_ended {
    <Porch><SignInForm/></Porch>
  } else {
    <div class="empty">
      <h1>{error.message}</h1>
      <a href="/">"Go to the board"</a>
    </div>
  }
}
