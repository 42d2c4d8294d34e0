// The site. Each of its pages is a view with an address, in one of the files that's imported here.
// In this code a "screen" is always one of the shopping app's.
import calls { CallError }
import site
import ./account_page
import ./board_page
import ./changes_page
import ./journey_editor
import ./journey_page
import ./journeys_page
import ./language_page
import ./layout { Layout }
import ./people_page
import ./reset_pages
import ./screens_page
import ./welcome { Welcome }

const config = site.Config {}

// This takes a page's place if there's no such address, or if a query that the page awaits is
// refused.
view ErrorPage(error: CallError) at else in Layout {
  // If a session has just ended, the layout is already offering a sign-in.
  if error.kind is :signed_out and not Server.session_ended {
    <Welcome/>
  } else {
    <div class="empty">
      <h1>{error.message}</h1>
      <a href="/">"Go to the board"</a>
    </div>
  }
}
