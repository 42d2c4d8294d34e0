// What shipping the picked changes would do to each language, and a manager's button to do it.
import calls { Seen }
import fields
import extra/data_table
import widgets/dialog
import widgets/toasts
import ../../share/board { Board, ChangeId }
import ../../share/forecast { Outlook }
import ../../share/news { News }
import ../../src/changes
import ./phrases
import ./sending { request_sender }

data OutlookRow {
  id: Text,
  name: Text,
  complete: Text,
  switches: Text,
  broken: Text,
  complete_differs: Bool,
  switches_differ: Bool,
}

OutlookRow is fields.Fields

fn row_for(outlook: Outlook) -> OutlookRow {
  OutlookRow {
    id: Text(outlook.id),
    name: outlook.name,
    complete: "{outlook.complete_now} → {outlook.complete_after}",
    switches: "{outlook.switches_now} → {outlook.switches_after}",
    broken: outlook.broken.map(journey => journey.name).join(", "),
    complete_differs: outlook.complete_now != outlook.complete_after,
    switches_differ: outlook.switches_now != outlook.switches_after,
  }
}

pub view ForecastPanel(
  board: Board,
  picked_ids: List<ChangeId>,
  requests: request_sender,
  may_plan: Bool,
) {
  live picked = board.waiting.filter(change => picked_ids.has(change.id))
  live rows = forecast.forecast(board, @picked.map(it => it.screen_id)).map(it => row_for(it))
  live columns = [
    data_table.column("name", "Language", sortable: false, width: 160, cell_class: "wrap"),
    data_table.column("complete", "Complete", sortable: false, width: 120),
    data_table.column("switches", "Switches", sortable: false, width: 140),
    data_table.column("broken", "Would stop being complete", sortable: false, cell_class: "wrap"),
  ]
  live table = data_table.table(@rows, row => row.id, @columns, is_paged: false)

  fn ship() {
    described = phrases.changes(@picked.size)
    detail =
      "Each screen will be ready in just the languages that have prepared it. This can't be undone."
    if not await dialog.confirm("Ship {described}?", detail: detail, accept: "Ship") { return }
    await requests.save(known => {
      sent = known.picked_changes(picked_ids)

      // allow(unchecked-edit): These are the marks that they know of, and not refreshed ones.
      await Server.changes.ship(Seen.of(sent))
      toasts.show("Shipped {phrases.changes(sent.size)}.", kind: :success)
      sent.map(it => News.ended(it.marks.value.change_id))
    })
  }

  <section class="forecast">
    <header>
      <hgroup>
        <h2>"Forecast"</h2>
        <p role="status">
          if @picked.is_empty() {
            "Pick one or more changes to see what shipping them would do."
          } else {
            "Now, and after shipping {phrases.changes(@picked.size)}."
          }
        </p>
      </hgroup>
      if may_plan and not @picked.is_empty() {
        <button class="primary" on.click={await ship()}>
          "Ship {phrases.changes(@picked.size)}"
        </button>
      }
    </header>
    if not @picked.is_empty() {
      <data_table.Table table={@table} label="Forecast" empty="There are no languages yet.">
        view cell(row, field) {
          text = @table.cell_text(row, field)
          if (field == "complete" and row.complete_differs)
              or (field == "switches" and row.switches_differ) {
            <strong class="differs">{text}</strong>
          } else {
            {text}
          }
        }
      </data_table.Table>
    }
  </section>
}
