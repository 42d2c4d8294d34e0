// Our own phrases, which several pages use.
import locale
import ../../share/board { Board, Journey, Language }
import ../../share/coverage { Coverage }
import ../../share/verdict { Verdict }

pub fn changes(count: Int) -> Text { count.with_noun("change", "changes") }
pub fn journeys(count: Int) -> Text { count.with_noun("journey", "journeys") }
pub fn screens(count: Int) -> Text { count.with_noun("screen", "screens") }
pub fn switches(count: Int) -> Text { count.with_noun("switch", "switches") }

pub fn languages(listed: [Language]) -> Text {
  if listed.is_empty() { "no language" } else { locale.list(listed.map(it => it.name)) }
}

pub fn leads(language: Language) -> Text {
  if language.leads.is_empty() { return "No lead yet" }
  "Led by {locale.list(language.leads.map(lead => lead.name))}"
}

pub fn fallback(board: Board, language: Language) -> Text {
  other = board.fallback_of(language) else return "Falls back on English"
  "Falls back on {other.name}, then English"
}

pub fn verdict(board: Board, language: Language, coverage: Coverage, journey: Journey) -> Text {
  claim (result == "Complete") == coverage.completes(journey)

  match Verdict.of(coverage, journey) {
    :complete => "Complete"
    :switches(count) => switches(count)
    :all_in(from) => "All in {from.shown_in(board, language)}"
  }
}

pub fn steps(board: Board, journey: Journey) -> Text {
  journey.steps.map(step => board.screen_name(step)).join(" → ")
}

pub fn complete_in(board: Board, journey: Journey) -> Text {
  done = board.languages.filter(language => Coverage.of(board, language).completes(journey))
  if done.is_empty() { return "Not yet complete in any language" }
  "Complete in {locale.list(done.map(language => language.name))}"
}
