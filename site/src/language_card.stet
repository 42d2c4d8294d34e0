// One language's summary on the launch board.
import ../../share/board { Board, Language }
import ../../share/coverage { Coverage }
import ../../share/ranking
import ./launch { LaunchBadge }
import ./phrases
import ./wording_badges { WordingCounts }

pub view LanguageCard(board: Board, language: Language, is_mine: Bool) {
  live coverage = Coverage.of(board, language)
  live complete = @coverage.complete_count(board.journeys)
  live total = board.journeys.size
  live switches = @coverage.switches_to_show(board.journeys)
  live next = ranking.rank(@coverage, board.screens, board.journeys).first()

  <li class="card language-card">
    <header>
      <h2><a href="/languages/{language.id}">{language.name}</a></h2>
      <LaunchBadge launch={language.launch} is_ready={@coverage.completes_all(board.journeys)}/>
    </header>
    <p class="score"><strong>"{@complete}"</strong>" of {phrases.journeys(@total)} complete"</p>
    <div class="meter" aria-hidden="true">
      for i in 0..@total { <span class.filled={i < @complete}></span> }
    </div>
    <p class="counts muted">
      if @switches is some(count) { "{phrases.switches(count)} · " }
      "{language.ready.size} of {phrases.screens(board.screens.size)} ready"
    </p>
    <WordingCounts board={board} language={language}/>
    <p class="next">
      if @next is some(candidate) {
        "Next: "
        <b>{candidate.screen.name}</b>
        if candidate.completes > 0 { " completes {phrases.journeys(candidate.completes)}" }
      } else if not board.screens.is_empty() {
        "Every screen is ready."
      }
    </p>
    <footer>
      <small class.warning={language.leads.is_empty()}>{phrases.leads(language)}</small>
      if is_mine { <span class="badge primary">"Yours"</span> }
    </footer>
  </li>
}
