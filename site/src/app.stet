// The page. Each screen is a view with an address. To add one, write it in a file of its own and
// import that file here.
import calls { CallError }
import router
import site
import ../../src/account
import ./layout { Gate, Layout, Shell }
import ./account_screen
import ./lessons_screen
import ./library_screen
import ./overview_screen
import ./people_screen
import ./question_screen
import ./report_screen
import ./reset_screens
import ./settings_screen
import ./sign_in { SignInForm }
import ./today_screen
import ./writing_screens

// The page's settings, which an ordinary app leaves as they are.
const config = site.Config {}

view Home() at "/" in Shell {
  live me = await Server.account.me()

  task go_to_first_screen {
    router.replace(if @me.is_officer { "/overview" } else { "/today" })
  }
}

// This takes a screen's place if there's no such address, or if a query that the screen awaits is
// refused.
view ErrorPage(error: CallError) at else in Layout {
  // If a session has just ended, the layout is already offering a sign-in.
  if error.kind is :signed_out and not Server.session_ended {
    <Gate><SignInForm/></Gate>
  } else {
    <div class="mishap">
      <h1>{error.message}</h1>
      <a href="/">"Go to the start"</a>
    </div>
  }
}
