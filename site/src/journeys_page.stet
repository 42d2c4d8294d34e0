// The list of journeys.
import icons { Icon }
import ../../share/board { Board, Journey }
import ../../src/account
import ../../src/overview
import ./layout { Shell }
import ./phrases

view JourneysPage() at "/journeys" in Shell {
  live me = await Server.account.me()
  live board = await Server.overview.get()

  <title>"Journeys"</title>
  <header>
    <hgroup>
      <h1>"Journeys"</h1>
      <p>"The common paths that shoppers take through the app."</p>
    </hgroup>
    if @me.may_plan {
      <a class="button primary" href="/new-journey"><Icon name={icons.plus}/>"Add a journey"</a>
    }
  </header>
  if @board.journeys.is_empty() { <p class="empty">"No journeys have been listed yet."</p> }
  <div class="routes">
    for journey in @board.journeys { <JourneyRow board={@board} journey={journey}/> }
  </div>
}

view JourneyRow(board: Board, journey: Journey) {
  <article class="card journey">
    <header>
      <h2><a href="/journeys/{journey.id}">{journey.name}</a></h2>
      <p class="complete-in muted">{phrases.complete_in(board, journey)}</p>
    </header>
    <ol>
      for position, step in journey.steps key position {
        <li><span>{board.screen_name(step)}</span></li>
      }
    </ol>
  </article>
}
