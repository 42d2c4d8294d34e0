// The shopping app's screens, and the language that each one is shown in.
import fields
import icons { Icon }
import extra/data_table { Column }
import ../../share/board { Board, Language, LanguageId, Screen, ScreenId }
import ../../share/coverage { Coverage }
import ../../share/ranking
import ../../src/account
import ../../src/overview
import ./journey_grid { language_columns }
import ./layout { Shell }
import ./phrases
import ./screen_forms { AreaSuggestions, NewScreenForm, ScreenButtons, ScreenEditor }
import ./sending

data ScreenRow { id: Text, name: Text, area: Text, visits: Int }

ScreenRow is fields.Fields

fn row_for(board: Board, screen: Screen) -> ScreenRow {
  visits = ranking.visits(board.journeys, screen.id)
  ScreenRow { id: Text(screen.id), name: screen.name, area: screen.area, visits }
}

fn columns_for(board: Board, may_plan: Bool) -> List<Column> {
  var columns: List<Column> = [
    data_table.column("name", "Screen", cell_class: "wrap"),
    data_table.column("area", "Area", filter: true),
  ]
  columns.append(language_columns(board, 100))
  columns.push(data_table.column("visits", "Journeys", width: 100))
  if may_plan { columns.push(data_table.actions_column("Change", width: 88)) }
  columns
}

view ScreensPage() at "/screens" in Shell {
  live me = await Server.account.me()
  live board = await Server.overview.get()
  live rows = @board.screens.map(screen => row_for(@board, screen))
  live columns = columns_for(@board, @me.may_plan)
  live table = data_table.table(@rows, row => row.id, @columns, is_paged: false)
  live requests = sending.request_sender(@board)
  var editing: ScreenId? = none

  <title>"Screens"</title>
  <header>
    <hgroup>
      <h1>"Screens"</h1>
      <p>"Every screen of the app, and what each language's shoppers see where it isn't ready."</p>
    </hgroup>
  </header>
  if @me.may_plan { <NewScreenForm/> }
  <data_table.DataTable
    table={@table}
    label="Screens"
    empty="No screens have been listed yet."
    cards={false}
    class="pin-first"
  >
    view cell(row, field) {
      screen = @board.screen(ScreenId(row.id)) else return
      if @board.language(LanguageId(field)) is some(language) {
        <ShownIn board={@board} language={language} screen={screen}/>
      } else if field == "actions" {
        <ScreenButtons
          board={@board}
          screen={screen}
          requests={@requests}
          on.edit={@editing = screen.id}
        />
      } else {
        "{@table.cell_text(row, field)}"
      }
    }
  </data_table.DataTable>
  <AreaSuggestions board={@board}/>
  if @editing is some(id) and @board.screen(id) is some(screen) {
    <ScreenEditor screen={screen} requests={@requests} on.close={@editing = none}/>
  }
}

view ShownIn(board: Board, language: Language, screen: Screen) {
  source = Coverage.of(board, language).source(screen.id)

  if source == :chosen {
    <Icon name={icons.check} class="success"/>
    <span class="sr-only">"Ready"</span>
  } else {
    <span class="source-tag from-{source.name}">{source.shown_in(board, language)}</span>
  }
}
