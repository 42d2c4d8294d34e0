// A language's journeys beside its ranking. Anyone can preview screens as if they were ready, which
// redraws the journeys and ranks the rest again, and saves nothing.
import icons { Icon }
import widgets/toasts
import ../../share/board { Board, Journey, Language, ScreenId, ScreenVersion }
import ../../share/coverage { Coverage }
import ../../src/readiness
import ./phrases
import ./ranking_panel { RankingPanel }
import ./route_map { RouteMap }
import ./sending { request_sender }

pub view JourneysTab(board: Board, language: Language, requests: request_sender, may_lead: Bool) {
  var picked: List<ScreenId> = []
  live previewed = @picked.filter(id => board.screen(id) is not none and not language.ready.has(id))
  live actual = Coverage.of(board, language)
  live shown = @actual.with_all_ready(@previewed)

  fn mark_ready(screen_ids: List<ScreenId>, described: Text) {
    var marked = List<ScreenVersion>()
    await requests.send(known => {
      marked = screen_ids.map(id => known.wording(id))
      await Server.readiness.set_ready(known.language(language), marked, true)
    })

    @picked.retain(id => not screen_ids.has(id))
    offer_undo(requests, language, marked, "Marked {described} ready in {language.name}.")
  }

  if not @previewed.is_empty() {
    <div class="preview" role="status">
      <div>
        <p><b>"Preview. "</b>"Nothing is saved. If these were ready:"</p>
        <PreviewChips
          board={board}
          previewed={@previewed}
          on.drop={@picked.retain(id => id != value)}
        />
      </div>
      <PreviewFigures journeys={board.journeys} from={@actual} to={@shown}/>
      <div class="row">
        if may_lead {
          <button
            class="primary"
            on.click={await mark_ready(@previewed, phrases.screens(@previewed.size))}
          >
            "Mark {phrases.screens(@previewed.size)} ready"
          </button>
        }
        <button on.click={@picked = []}>"End preview"</button>
      </div>
    </div>
  }
  <div class="beside">
    <RankingPanel
      board={board}
      language={language}
      coverage={@shown}
      may_mark={may_lead and @previewed.is_empty()}
      on.preview={@picked.push(value)}
      on.ready={await mark_ready([value.id], value.name)}
    />
    <div class="routes">
      if board.journeys.is_empty() { <p class="empty">"No journeys have been listed yet."</p> }
      for journey in board.journeys {
        <RouteMap board={board} language={language} coverage={@shown} journey={journey}>
          view heading() {
            <h2><a href="/journeys/{journey.id}">{journey.name}</a></h2>
          }
        </RouteMap>
      }
    </div>
  </div>
}

// A screen leaves the ranking once it's ready, so a slip is easiest to put right from here.
action offer_undo(
  requests: request_sender,
  language: Language,
  screens: List<ScreenVersion>,
  message: Text,
) {
  restart if running

  if await toasts.show_with_button(message, "Undo", kind: :success) {
    undo(requests, language, screens)
  }
}

// This is apart from the offer, so that the next offer doesn't stop it.
action undo(requests: request_sender, language: Language, screens: List<ScreenVersion>) {
  overlap if running

  await requests.send(
    known => await Server.readiness.set_ready(known.language(language), screens, false)
  )
}

view PreviewChips(board: Board, previewed: [ScreenId], on.drop: ScreenId) {
  <div class="row">
    for id in previewed key id {
      name = board.screen_name(id)
      <button class="small" aria-label="Stop previewing {name}" on.click={on.drop(id)}>
        {name}
        <Icon name={icons.x}/>
      </button>
    }
  </div>
}

view PreviewFigures(journeys: [Journey], from: Coverage, to: Coverage) {
  <dl>
    <dt>"Complete"</dt><dd>"{from.complete_count(journeys)} → {to.complete_count(journeys)}"</dd>
  </dl>
  <dl><dt>"Switches"</dt><dd>"{from.switch_count(journeys)} → {to.switch_count(journeys)}"</dd></dl>
}
