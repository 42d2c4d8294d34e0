// The list of journeys.
import icons { Icon }
import ../../share/board { Board, Journey }
import ../../src/account
import ../../src/overview
import ./layout { Shell }
import ./wording

view JourneysPage() at "/journeys" in Shell {
  live me = await Server.account.me()
  live board = await Server.overview.get()

  <title>"Journeys"</title>
  <header>
    <hgroup>
      <h1>"Journeys"</h1>
      <p>"The common paths that shoppers take through the app."</p>
    </hgroup>
    if @me.may_plan {
      <a class="button primary" href="/new-journey"><Icon name={icons.plus}/>"Add a journey"</a>
    }
  </header>
  if @board.journeys.is_empty() { <p class="empty">"No journeys have been listed yet."</p> }
  <ul class="list">
    for journey in @board.journeys { <JourneyRow board={@board} journey={journey}/> }
  </ul>
}

view JourneyRow(board: Board, journey: Journey) {
  <li>
    <div>
      <a href="/journeys/{journey.id}"><b>{journey.name}</b></a>
      <small>{wording.steps(board, journey)}</small>
    </div>
    <p class="complete-in">{wording.complete_in(board, journey)}</p>
  </li>
}
