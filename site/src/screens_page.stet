// The list of the shopping app's screens.
import fields
import extra/data_table { Column }
import ../../share/board { ScreenId }
import ../../src/account
import ../../src/overview
import ./layout { Shell }
import ./screen_forms { AreaSuggestions, NewScreenForm, ScreenButtons, ScreenEditor }

data ScreenRow { id: Text, name: Text, area: Text }

ScreenRow is fields.Fields

fn columns_for(may_plan: Bool) -> List<Column> {
  var columns: List<Column> = [
    data_table.column("name", "Screen"),
    data_table.column("area", "Area", filter: true),
  ]
  if may_plan { columns.push(data_table.actions_column("Change", width: 88)) }
  columns
}

view ScreensPage() at "/screens" in Shell {
  live me = await Server.account.me()
  live board = await Server.overview.get()
  live rows = @board.screens.map(it => ScreenRow { id: Text(it.id), name: it.name, area: it.area })
  live columns = columns_for(@me.may_plan)
  live table = data_table.table(@rows, row => row.id, @columns, is_paged: false)
  var editing: ScreenId? = none

  <title>"Screens"</title>
  <header>
    <hgroup>
      <h1>"Screens"</h1>
      <p>"Every screen of the app that a shopper may meet."</p>
    </hgroup>
  </header>
  if @me.may_plan { <NewScreenForm/> }
  <data_table.DataTable table={@table} label="Screens" empty="No screens have been listed yet.">
    view cell(row, field) {
      screen = @board.screen(ScreenId(row.id)) else return
      match field {
        "actions" => <ScreenButtons screen={screen} on.edit={@editing = screen.id}/>
        else => "{@table.cell_text(row, field)}"
      }
    }
  </data_table.DataTable>
  <AreaSuggestions board={@board}/>
  if @editing is some(id) and @board.screen(id) is some(screen) {
    <ScreenEditor screen={screen} on.close={@editing = none}/>
  }
}
