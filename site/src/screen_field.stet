// The field in which a change's screen is picked by typing. Its form reads it as `screen_id`.
import text_search
import widgets/combobox { Option, SearchableSelect }
import ../../share/board { Board }

// It offers the screens that have a change too, so that whoever looks for one is told why not.
pub view ScreenField(label: Str, id: HtmlName, board: Board) {
  var search = ""
  live offered = board.screens
    .filter(screen => text_search.contains(screen.name, @search))
    .map(screen => Option { value: Text(screen.id), label: screen.name })

  <div>
    <label>
      {label}
      <SearchableSelect
        id={id}
        name="screen_id"
        placeholder="Type a screen's name"
        options={@offered}
        mode={:auto_highlight}
        no_options="No screen has that name."
        on.search={@search = value}
        required
      />
    </label>
  </div>
}
