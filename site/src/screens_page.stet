// The list of the shopping app's screens.
import fields
import extra/data_table
import ../../src/account
import ../../src/overview
import ./layout { Shell }
import ./screen_forms { NewScreenForm }

data ScreenRow { id: Text, name: Text, area: Text }

ScreenRow is fields.Fields

view ScreensPage() at "/" in Shell {
  live me = await Server.account.me()
  live board = await Server.overview.get()
  live rows = @board.screens.map(it => ScreenRow { id: Text(it.id), name: it.name, area: it.area })
  live columns = [
    data_table.column("name", "Screen"),
    data_table.column("area", "Area", filter: true),
  ]
  live table = data_table.table(@rows, row => row.id, @columns, is_paged: false)

  <title>"Screens"</title>
  <header>
    <hgroup>
      <h1>"Screens"</h1>
      <p>"Every screen of the app that a shopper may meet."</p>
    </hgroup>
  </header>
  if @me.may_plan { <NewScreenForm/> }
  <data_table.DataTable table={@table} label="Screens" empty="No screens have been listed yet."/>
}
