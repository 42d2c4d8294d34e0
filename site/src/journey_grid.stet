// Every journey in every language at a glance, as a table of tiny route maps.
import fields
import extra/data_table { Column, Width }
import ../../share/board { Board, JourneyId, LanguageId }
import ./miniature { Legend, Miniature }

data JourneyRow { id: Text, name: Text }

JourneyRow is fields.Fields

// A column for each language, whose field is the language's id.
pub fn language_columns(board: Board, width: Width) -> List<Column> {
  board.languages.map(it => data_table.column(Text(it.id), it.name, width: width, has_data: false))
}

pub view JourneyGrid(board: Board) {
  live rows = board.journeys.map(journey => JourneyRow { id: Text(journey.id), name: journey.name })
  live columns =
    [data_table.column("name", "Journey", cell_class: "wrap")] + language_columns(board, 140)
  live table = data_table.table(@rows, row => row.id, @columns, is_paged: false)

  <section>
    <header>
      <h2>"What shoppers would see"</h2>
      <Legend/>
    </header>
    <data_table.Table table={@table} label="Journeys by language" cards={false} class="pin-first">
      view cell(row, field) {
        journey = board.journey(JourneyId(row.id)) else return
        if board.language(LanguageId(field)) is some(language) {
          <Miniature board={board} language={language} journey={journey}/>
        } else {
          <a class="quiet" href="/journeys/{journey.id}">{journey.name}</a>
        }
      }
    </data_table.Table>
  </section>
}
