// The untranslated screens, with the most useful first.
import icons { Icon }
import ../../share/board { Board, Language, Screen, ScreenId }
import ../../share/coverage { Coverage }
import ../../share/ranking { Candidate }
import ./phrases
import ./wording_badges { OutOfDateLabel }

const short_list = 5

pub view RankingPanel(
  board: Board,
  language: Language,
  coverage: Coverage,
  may_mark: Bool,
  on.preview: ScreenId,
  on.ready: Screen,
) {
  live ranked = ranking.rank(coverage, board.screens, board.journeys)
  var shows_all = false

  <section class="card ranking" aria-label="Translate next">
    <hgroup>
      <h2>"Translate next"</h2>
      <p>"Ranked by how many journeys each would complete."</p>
    </hgroup>
    if @ranked.is_empty() { <p class="empty">"There's nothing left to translate."</p> }
    <ol>
      for place, candidate in @ranked if @shows_all or place < short_list key candidate.screen.id {
        screen = candidate.screen
        <li>
          <span class="place">"{place + 1}"</span>
          <div>
            <h3>{screen.name}</h3>
            <OutOfDateLabel board={board} language={language} screen_id={screen.id}/>
            <Effects board={board} coverage={coverage} candidate={candidate}/>
            <div class="row">
              <button
                class="small"
                aria-label="Preview {screen.name}"
                on.click={on.preview(screen.id)}
              >
                <Icon name={icons.eye}/>
                "Preview"
              </button>
              if may_mark {
                <button
                  class="small"
                  aria-label="Mark ready: {screen.name}"
                  on.click={await on.ready(screen)}
                >
                  <Icon name={icons.check}/>
                  "Mark ready"
                </button>
              }
            </div>
          </div>
        </li>
      }
    </ol>
    if @ranked.size > short_list {
      <button class="link" on.click={@shows_all = not @shows_all}>
        if @shows_all { "Show the top {short_list}" } else { "Show all {@ranked.size}" }
      </button>
    }
  </section>
}

view Effects(board: Board, coverage: Coverage, candidate: Candidate) {
  change = ranking.switch_change(coverage, board.journeys, candidate.screen.id)

  <p class="gain" class.success={candidate.completes > 0} class.muted={candidate.completes == 0}>
    if candidate.completes > 0 {
      "Completes {phrases.journeys(candidate.completes)}"
    } else {
      "Completes none by itself"
    }
  </p>
  <p class="reach muted">
    "In {phrases.journeys(candidate.visits)}"
    if change < 0 { " · removes {phrases.switches(-change)}" }
    if change > 0 {
      " · " <span class="warning">"adds {phrases.switches(change)}"</span>
    }
  </p>
}
