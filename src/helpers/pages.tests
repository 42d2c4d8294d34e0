// Opening pages, reading them and filling in their forms.
import test_tabs { BrowserTab, css }
import server/scenarios { TestClient, wait }
import ../../share/board { LanguageId }
import ./lookups { board_of, language_named }

// ## A language

pub fn open_language(person: TestClient, name: Str) -> BrowserTab {
  person.open_tab("/languages/{language_named(person, name).id}")
}

pub fn open_checklist(person: TestClient, language: Str) -> BrowserTab {
  person.open_tab("/languages/{language_named(person, language).id}?tab=checklist")
}

// The language that the drawing of a journey has this screen in.
pub fn shown_in(person: TestClient, language: Str, screen: Str) -> Text {
  stops = open_language(person, language).texts(css(".stop"))
  stops.filter_map(stop => stop.strip_prefix("{screen} in ").map(it => Text(it))).first() else ""
}

// The newest entries, as their page puts them.
pub fn history_of(person: TestClient, id: LanguageId) -> List<Text> {
  person.open_tab("/languages/{id}?tab=history").texts(css(".history p"))
}

// ## Every language

// The complete journeys, and then the other figures, on each language's card.
pub fn figures(person: TestClient) -> List<Text> {
  tab = person.open_tab("/")
  (complete, counts) = (tab.texts(css(".score strong")), tab.texts(css(".counts")))
  List.filled_by(counts.size, i => "{complete[i]} · {counts[i]}")
}

// Each language's counts of screens at risk and out of date, which its card and its page both have.
pub fn wording_counts(person: TestClient) -> List<Text> {
  tab = person.open_tab("/")
  languages = board_of(person).languages
  on_cards = languages.map(it => {
    tab.texts(css(".language-card:has([href='/languages/{it.id}']) .wording-counts .badge"))
      .join(", ")
  })

  expect on_cards == languages.map(it => {
    tab.visit("/languages/{it.id}")
    tab.texts(css(".wording-counts .badge")).join(", ")
  })

  tab.close()
  on_cards
}

// The labels in each language's checklist.
pub fn labels(person: TestClient) -> List<Text> {
  tab = person.open_tab("/changes")
  board_of(person).languages.map(it => {
    tab.visit("/languages/{it.id}?tab=checklist")
    tab.texts(css(".out-of-date")).join(", ")
  })
}

// ## Changes

pub fn open_forecast(person: TestClient, screens: [Str]) -> BrowserTab {
  tab = person.open_tab("/changes")
  for screen in screens { tab.click("Pick {screen}") }
  tab
}

pub fn forecast_rows(tab: BrowserTab) -> List<Text> {
  tab.texts(css(".forecast tbody td")).chunks(4).map(cells => cells.join(" | "))
}

pub fn move_on(tab: BrowserTab, from: Str, to: Str) {
  tab.click("Move the change from {from}")
  send_move(tab, to)
}

// The wait keeps the next press from being taken for a double one.
pub fn send_move(tab: BrowserTab, to: Str) {
  tab.type("Move it to", to)
  tab.click("Move it")
  wait(2s)
}

// ## Journeys

pub fn add_step(tab: BrowserTab, typed: Str) {
  tab.type("Add a step", typed)
  tab.press("enter")
}
