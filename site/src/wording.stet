// Phrases that several pages use.
import locale
import ../../share/board { Board, Language }
import ../../share/coverage { Source }

pub fn journeys(count: Int) -> Text { count.with_noun("journey", "journeys") }
pub fn screens(count: Int) -> Text { count.with_noun("screen", "screens") }
pub fn switches(count: Int) -> Text { count.with_noun("switch", "switches") }

pub fn leads(language: Language) -> Text {
  if language.leads.is_empty() { return "No lead yet" }
  "Led by {locale.list(language.leads.map(lead => lead.name))}"
}

// The name of the language that a screen from this source is shown in.
pub fn source(board: Board, language: Language, from: Source) -> Text {
  match from {
    :chosen => language.name
    :fallback => board.fallback_of(language)?.name else "English"
    :english => "English"
  }
}

pub fn fallback(board: Board, language: Language) -> Text {
  other = board.fallback_of(language) else return "Falls back on English"
  "Falls back on {other.name}, then English"
}
