// Phrases that several pages use.
import locale
import ../../share/board { Language }

pub fn journeys(count: Int) -> Text { count.with_noun("journey", "journeys") }
pub fn screens(count: Int) -> Text { count.with_noun("screen", "screens") }
pub fn switches(count: Int) -> Text { count.with_noun("switch", "switches") }

pub fn leads(language: Language) -> Text {
  if language.leads.is_empty() { return "No lead yet" }
  "Led by {locale.list(language.leads.map(lead => lead.name))}"
}
