// A journey in one language, small enough for a table's cell. Each source has its own height as
// well as its own color, so it can be read without color.
import ../../share/board { Board, Journey, Language }
import ../../share/coverage { Coverage, Source }
import ./phrases

pub view Miniature(board: Board, language: Language, journey: Journey) {
  coverage = Coverage.of(board, language)
  path = coverage.path(journey)
  shown_in = path.map(source => source.shown_in(board, language)).join(", ")

  <div class="miniature">
    <div class="steps" role="img" aria-label={shown_in} data-tip={shown_in}>
      for step, source in path key step { <span class="from-{source.name}"></span> }
    </div>
    <small class={if coverage.completes(journey) { "success" } else { "muted" }}>
      {phrases.verdict(board, language, coverage, journey)}
    </small>
  </div>
}

table lane_label(source: Source) -> Str {
  :chosen   => "Their language"
  :fallback => "Its fallback"
  :english  => "English"
}

pub view Legend() {
  <p class="legend">
    for source in Source.all {
      <span class="from-{source.name}">{lane_label(source)}</span>
    }
  </p>
}
