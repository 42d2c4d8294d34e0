// The board as the page gets it. What the server saves is in src/state.stet.
import time
import unicode

pub type ScreenId = distinct Text
pub type JourneyId = distinct Text
pub type LanguageId = distinct Text
pub type ChangeId = distinct Text

// A form shows the message that follows each `where`.
pub type Name = Text
  where not unicode.trim(it).is_empty() and it.char_count() <= 60,
    "Enter a name of up to 60 characters."

// The part of the app that a screen is in, such as Checkout. It may be blank.
pub type Area = Text where it.char_count() <= 30, "Keep the area to 30 characters."

// An area is saved like this, so that a stray space doesn't make a second one.
pub fn trimmed(area: Area) -> Area {
  Area.of(unicode.trim(area)) else panic("trimming only makes it shorter")
}

pub data Screen { key id: ScreenId, name: Name, area: Area }

// The screens that a shopper passes through, in order. One may come more than once.
pub type Steps = List<ScreenId> where 1 <= it.size <= 40, "Give the journey from 1 to 40 steps."

pub data Journey { key id: JourneyId, name: Name, steps: Steps }

// Says what's different about a screen's new wording.
pub type Note = Text where it.char_count() <= 200, "Keep the note to 200 characters."

// New wording for one screen.
pub data Change { key id: ChangeId, screen_id: ScreenId, note: Note, moves: Int = 0 }

// A change as a manager saw it. The count tells when it has been moved, and then moved back.
pub data PlacedChange { id: ChangeId, screen_id: ScreenId, moves: Int }

pub fn Change.placed(self) -> PlacedChange {
  PlacedChange { id: @id, screen_id: @screen_id, moves: @moves }
}

// A screen's current wording, once a change to it has shipped. The note is that change's.
pub data Wording { screen_id: ScreenId, version: Int, note: Note }

// A screen as a lead saw it. Its first wording is version 0.
pub data ScreenVersion { screen_id: ScreenId, version: Int }

pub data Teammate { key id: Text, name: Text }

pub data Language {
  key id: LanguageId,
  name: Name,
  renames: Int = 0,
  launch: time.Date? = none,
  leads: List<Teammate> = [],
  ready: Set<ScreenId> = Set(),
  prepared: Set<ScreenId> = Set(),     // the screens whose waiting wording is ready
  out_of_date: Set<ScreenId> = Set(),  // those that shipping took away, until they're next ready
  fallback: LanguageId? = none,        // None means English.
}

// A language as a lead saw it. The count tells when it has been renamed, and then renamed back.
pub data NamedLanguage { id: LanguageId, name: Name, renames: Int }

pub fn Language.named(self) -> NamedLanguage {
  NamedLanguage { id: @id, name: @name, renames: @renames }
}

pub data Board {
  screens: List<Screen> = [],
  journeys: List<Journey> = [],
  languages: List<Language> = [],
  waiting: List<Change> = [],  // oldest first
  wordings: List<Wording> = [],
}

// What the server is proved to send: every step is a screen, every fallback is another language,
// only listed screens are ready, and no two languages go by one name, English included.
pub spec fn Board.hangs_together(self) -> Bool {
  (every journey in @journeys {
    every step in journey.steps { @lists(step) }
  })
    and every language in @languages {
      language.name != "English"
        and (every other in @languages { other.id == language.id or other.name != language.name })
        and (every screen in language.ready { @lists(screen) })
        and if language.fallback is some(id) {
          id != language.id and any other in @languages { other.id == id }
        }
    }
}

spec fn Board.lists(self, id: ScreenId) -> Bool {
  any screen in @screens { screen.id == id }
}

pub fn Board.is_empty(self) -> Bool { @screens.is_empty() and @languages.is_empty() }

// The areas that are in use, in the order that their first screens were added.
pub fn Board.areas(self) -> Set<Area> { Set.of(@screens.map(screen => screen.area)) }

pub fn Board.screen(self, id: ScreenId) -> Screen? { @screens.first_where(it => it.id == id) }
pub fn Board.journey(self, id: JourneyId) -> Journey? { @journeys.first_where(it => it.id == id) }

pub fn Board.language(self, id: LanguageId) -> Language? {
  claim if result is some(found) {
    found.id == id
  } else {
    every other in @languages { other.id != id }
  }

  @languages.first_where(it => it.id == id)
}

pub fn Board.waiting_change(self, id: ScreenId) -> Change? {
  @waiting.first_where(change => change.screen_id == id)
}

pub fn Board.languages_that_prepared(self, id: ScreenId) -> List<Language> {
  @languages.filter(language => language.prepared.has(id))
}

pub fn Board.wording(self, id: ScreenId) -> Wording? {
  @wordings.first_where(wording => wording.screen_id == id)
}

pub fn Board.version_of(self, id: ScreenId) -> ScreenVersion {
  ScreenVersion { screen_id: id, version: @wording(id)?.version else 0 }
}

pub fn Board.fallback_of(self, language: Language) -> Language? { @language(try language.fallback) }

// A saved journey's screens always exist, but one in a form may have been deleted meanwhile.
pub fn Board.screen_name(self, id: ScreenId) -> Text { @screen(id)?.name else "A deleted screen" }
