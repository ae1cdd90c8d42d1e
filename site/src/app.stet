// The page. Each screen is a view with an address, in one of the files that's imported here.
import calls { CallError }
import ./layout { Entrance, Shell }
import ./account_screen
import ./fact_screen
import ./facts_screen
import ./home_screen
import ./import_screen
import ./page_screen
import ./pages_screen
import ./people_screen
import ./reset_screens
import ./settings_screen
import ./sign_in { SignInForm }
import ./teams_screen

// This takes a screen's place if there's no such address, or if a query that the screen awaits is
// refused.
view ErrorPage(error: CallError) at else in Shell {
  // If a session has just ended, the layout is already offering a sign-in.
  if error.kind is :signed_out and not Server.session_ended {
    <Entrance><SignInForm/></Entrance>
  } else {
    <div class="empty">
      <h1>{error.message}</h1>
      <a class="button" href="/">"Go to the start"</a>
    </div>
  }
}
