// Compares the fallbacks that a language could have, and lets its leads choose one.
import extra/data_table
import ../../share/board { Board, Language, LanguageId }
import ../../share/fallbacks
import ../../src/readiness
import ./sending { request_sender }

pub view FallbackTab(board: Board, language: Language, requests: request_sender, may_lead: Bool) {
  live rows = fallbacks.compare(board, language)
  live columns = [
    data_table.column("name", "Fallback"),
    data_table.column("in_fallback", "Screens it fills in"),
    data_table.column("in_english", "Screens left in English"),
    data_table.column("switches", "Switches"),
    data_table.actions_column("Choice", width: 160),
  ]
  live table = data_table.table(@rows, row => row.name, @columns, is_paged: false)

  fn choose(fallback: LanguageId?) {
    chosen = if fallback is some(id) { board.language(id)?.named() } else { none }
    await requests.save(known => {
      (named, was) = (known.language(language), known.fallback(language))
      await Server.readiness.set_fallback(named, was, chosen)
      [:fallback(language.id, fallback)]
    })
  }

  <div class="stack">
    <p class="muted">
      "A screen that isn't ready in {language.name} is shown in the fallback if it's ready there, and otherwise in English. "
      "Choose one that these shoppers can read. No fallback completes a journey."
    </p>
    <data_table.Table table={@table} label="Possible fallbacks">
      view cell(row, field) {
        fallback = row.fallback()
        if field != "actions" {
          "{@table.cell_text(row, field)}"
        } else if fallback == language.fallback {
          <span class="badge success">"Current fallback"</span>
        } else if may_lead {
          <button class="small" on.click={await choose(fallback)}>"Use {row.name}"</button>
        }
      }
    </data_table.Table>
  </div>
}
