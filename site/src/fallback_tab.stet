// Compares the fallbacks that a language could have, and lets its leads choose one.
import calls
import fields
import extra/data_table
import ../../share/board { Board, Language, LanguageId }
import ../../share/coverage { Coverage }
import ../../src/readiness

// The figures are what they would be with this fallback. English has no id.
data Choice { id: Text?, name: Text, in_fallback: Int, in_english: Int, switches: Int }

Choice is fields.Fields

fn choice(board: Board, language: Language, fallback: read Language?) -> Choice {
  coverage = Coverage.of(board, Language { ..language, fallback: fallback?.id })
  Choice {
    id: fallback.map(it => Text(it.id)),
    name: fallback?.name else "English",
    in_fallback: board.screens.count(screen => coverage.source(screen.id) == :fallback),
    in_english: board.screens.count(screen => coverage.source(screen.id) == :english),
    switches: coverage.switch_count(board.journeys),
  }
}

fn choices(board: Board, language: Language) -> List<Choice> {
  others = board.languages.filter(other => other.id != language.id)
  [choice(board, language, none)] + others.map(other => choice(board, language, other))
}

pub view FallbackTab(board: Board, language: Language, may_lead: Bool) {
  live decision = calls.deciding_on(language.fallback)
  live rows = choices(board, language)
  live columns = [
    data_table.column("name", "Fallback"),
    data_table.column("in_fallback", "Screens it fills in"),
    data_table.column("in_english", "Screens left in English"),
    data_table.column("switches", "Switches"),
    data_table.actions_column("Choice", width: 160),
  ]
  live table = data_table.table(@rows, row => row.name, @columns, is_paged: false)

  <div class="stack">
    <p class="muted">
      "A screen that isn't ready in {language.name} is shown in the fallback if it's ready there, and otherwise in English. "
      "Choose one that these shoppers can read. No fallback completes a journey."
    </p>
    <data_table.Table table={@table} label="Possible fallbacks">
      view cell(row, field) {
        fallback = row.id.map(id => LanguageId(id))
        if field != "actions" {
          "{@table.cell_text(row, field)}"
        } else if fallback == language.fallback {
          <span class="badge success">"Current fallback"</span>
        } else if may_lead {
          <button
            class="small"
            on.click={await Server.readiness.set_fallback(language.id, @decision.seen, fallback)}
          >
            "Use {row.name}"
          </button>
        }
      }
    </data_table.Table>
  </div>
}
