// One journey, drawn once for each language.
import icons { Icon }
import ../../share/board { JourneyId }
import ../../share/coverage { Coverage }
import ../../src/account
import ../../src/overview
import ./layout { Missing, Shell }
import ./phrases
import ./route_map { RouteMap }

view JourneyPage(id: Text) at "/journeys/{id}" in Shell {
  live me = await Server.account.me()
  live board = await Server.overview.get()

  if @board.journey(JourneyId(id)) is some(journey) {
    <title>{journey.name}</title>
    <header>
      <hgroup>
        <h1>{journey.name}</h1>
        <p>{phrases.complete_in(@board, journey)}</p>
      </hgroup>
      if @me.may_plan {
        <a class="button" href="/journeys/{id}/edit"><Icon name={icons.pencil}/>"Edit journey"</a>
      }
    </header>
    <div class="routes">
      if @board.languages.is_empty() {
        <p>{phrases.steps(@board, journey)}</p>
        <p class="empty">"It will be drawn here in each language that's added to the board."</p>
      }
      for language in @board.languages {
        <RouteMap
          board={@board}
          language={language}
          coverage={Coverage.of(@board, language)}
          journey={journey}
        >
          view heading() {
            <h2><a href="/languages/{language.id}">{language.name}</a></h2>
          }
        </RouteMap>
      }
    </div>
  } else {
    <Missing what="journey"/>
  }
}
