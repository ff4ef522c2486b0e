// The page. Each screen is a view with an address, in one of the files that's imported here.
import calls { CallError }
import ./layout { Layout }
import ./account_screen
import ./home_screen
import ./hosting_screen
import ./people_screen
import ./reading_screen
import ./reset_screens
import ./strip_screen
import ./welcome { Welcome }
import ./writing_screen

// This takes a screen's place if there's no such address, or if a query that the screen awaits is
// refused.
view ErrorPage(error: CallError) at else in Layout {
  // If a session has just ended, the layout is already offering a sign-in.
  if error.kind is :signed_out and not Server.session_ended {
    <Welcome/>
  } else {
    <section class="dead-end">
      <h1>{error.message}</h1>
      <a class="button" href="/">"Back to the strips"</a>
    </section>
  }
}
