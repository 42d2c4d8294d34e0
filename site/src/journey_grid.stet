// Every journey in every language at a glance, as a table of tiny route maps.
import fields
import extra/data_table { Column }
import ../../share/board { Board, Journey, JourneyId, Language, LanguageId }
import ../../share/coverage { Coverage, Source }
import ./wording

data JourneyRow { id: Text, name: Text }

JourneyRow is fields.Fields

// A column for each language, whose field is the language's id.
pub fn language_columns(board: Board) -> List<Column> {
  board.languages.map(it => data_table.column(Text(it.id), it.name, has_data: false))
}

pub view JourneyGrid(board: Board) {
  live rows = board.journeys.map(journey => JourneyRow { id: Text(journey.id), name: journey.name })
  live columns = [data_table.column("name", "Journey")] + language_columns(board)
  live table = data_table.table(@rows, row => row.id, @columns, is_paged: false)

  <section>
    <header>
      <h2>"What shoppers would see"</h2>
      <Legend/>
    </header>
    <data_table.Table table={@table} label="Journeys by language" cards={false} class="pin-first">
      view cell(row, field) {
        journey = board.journey(JourneyId(row.id)) else return
        if board.language(LanguageId(field)) is some(language) {
          <Miniature board={board} language={language} journey={journey}/>
        } else {
          <a href="/journeys/{journey.id}">{journey.name}</a>
        }
      }
    </data_table.Table>
  </section>
}

table lane_label(source: Source) -> Str {
  :chosen   => "Their language"
  :fallback => "Its fallback"
  :english  => "English"
}

view Legend() {
  <p class="legend">
    for source in Source.all {
      <span class="from-{source.name}">{lane_label(source)}</span>
    }
  </p>
}

// Each source has its own height as well as its own color, so it can be read without color.
view Miniature(board: Board, language: Language, journey: Journey) {
  coverage = Coverage.of(board, language)
  path = coverage.path(journey)
  shown_in = path.map(source => wording.source(board, language, source)).join(", ")

  <div class="miniature">
    <div class="steps" role="img" aria-label={shown_in} title={shown_in}>
      for step, source in path key step { <span class="from-{source.name}"></span> }
    </div>
    if coverage.completes(journey) {
      <small class="success">"Complete"</small>
    } else {
      <small class="muted">{wording.switches(coverage.switches(journey))}</small>
    }
  </div>
}
