// What the server saves. Rows are held in memory, and each change is synced to a log on disk before
// the reply is sent. rules.stet has the rules that every change follows.
part history_rules
part name_rules
part rules
part shipping_rules
part validity

import time
import unicode
import server/members
import server/saved_state
import server/store
import ../share/board { Area, ChangeId, JourneyId, LanguageId, Name, Note, ScreenId, Steps }
import ./names { is_plainly_english, reading }
import ./roles { Role }

pub type UserName = Text
  where not it.is_blank() and it.char_count() <= 100, "Enter a name of up to 100 characters."

pub data Screen { name: Name, area: Area }
pub data ScreenIndexes { name: store.Index<Text> }

pub ScreenIndexes is store.Indexes<ScreenId, Screen> {
  fn add_keys(edit self, _id: ScreenId, screen: Screen) {
    @name.add_unique(unicode.name_key(screen.name))
  }
}

pub data Journey { name: Name, steps: Steps }
pub data JourneyIndexes { name: store.Index<Text> }

pub JourneyIndexes is store.Indexes<JourneyId, Journey> {
  fn add_keys(edit self, _id: JourneyId, journey: Journey) {
    @name.add_unique(unicode.name_key(journey.name))
  }
}

pub data Language { name: Name, launch: time.Date? = none, renames: Int = 0 }
pub data LanguageIndexes { name: store.Index<Text> }

pub LanguageIndexes is store.Indexes<LanguageId, Language> {
  fn add_keys(edit self, _id: LanguageId, language: Language) {
    @name.add_unique(unicode.name_key(language.name))
  }
}

// New wording for a screen. A later change has a later id, which it keeps when it's moved.
pub data Change { id: ChangeId, note: Note, moves: Int = 0 }

// A screen's current wording, once a change to it has shipped. Until then its version is 0.
pub data Wording { version: Int, note: Note }

// These hold names as they were at the time, so that they still read well after a deletion.
pub type Happening =
  | marked_ready(screens: List<Text>)
  | marked_not_ready(screens: List<Text>)
  | chose_fallback(language: Text)
  | appointed(person: Text)
  | released(person: Text)
  | renamed(from: Text, to: Text)
  | prepared(screen: Text)
  | unprepared(screen: Text)
  | called_off(screen: Text)
  | shipped(ready: List<Text>, out_of_date: List<Text>)

// Whether this records a screen marked ready, in its current wording or a new one.
pub fn Happening.marks_ready(self) -> Bool { self is :marked_ready(_) | :prepared(_) }

pub data Event { user_id: Text, at: Moment, what: Happening }

// Whoever last sent an invitation, and their rank at the time.
pub data Sender { user_id: Text, rank: Int }

// Everyone who is signed in may see all of these rows. Email addresses aren't among them.
pub type State {
  pub names: store.Table<Text, UserName> = store.Table(),  // by user id

  // By the id of whoever was invited. A row stays once they've accepted, and an invitation that an
  // earlier release sent has none.
  pub senders: store.Table<Text, Sender> = store.Table(),

  pub screens: store.Table<ScreenId, Screen, store.InMemory, ScreenIndexes> = store.Table(),
  pub journeys: store.Table<JourneyId, Journey, store.InMemory, JourneyIndexes> = store.Table(),
  pub languages: store.Table<LanguageId, Language, store.InMemory, LanguageIndexes> = store.Table(),
  pub leads: store.Table<(LanguageId, Text), ()> = store.Table(),  // by language and user id

  pub waiting: store.Table<ScreenId, Change> = store.Table(),
  pub wordings: store.Table<ScreenId, Wording> = store.Table(),

  // A language's leads change these three, apart from what shipping or calling off a change does.
  // One that has no fallback here falls back on English.
  pub ready: store.Table<(LanguageId, ScreenId), ()> = store.Table(),
  pub prepared: store.Table<(LanguageId, ScreenId), ()> = store.Table(),  // for the waiting wording
  pub fallbacks: store.Table<LanguageId, LanguageId> = store.Table(),

  // The screens that stopped being ready by shipping, and haven't been ready since.
  pub out_of_date: store.Table<(LanguageId, ScreenId), ()> = store.Table(),

  pub history: store.Table<(LanguageId, Text), Event> = store.Table(),  // by language, oldest first
}

pub State is store.Tables

pub const database = saved_state.Database<State>.new()

// Users sign in with an email address that they've shown is theirs. Their session is in a cookie.
pub const store_options: saved_state.Options = saved_state.Options {
  members: members.Options {
    token_transport: :cookie,
    names: :confirmed_emails,
    top_role: Role.admin.rank(),  // so that an admin who leaves can be disabled by another
  },
}

pub fn State.journeys_through(self, screen_id: ScreenId) -> List<Journey> {
  claim result.is_empty() == every id: JourneyId {
    if @journeys.row(id) is some(it) { not it.steps.has(screen_id) }
  }

  @journeys.all().values().filter(journey => journey.steps.has(screen_id))
}

pub fn State.version_of(self, id: ScreenId) -> Int { @wordings.get(id)?.version else 0 }

pub fn State.has_entries_by(self, user_id: Str) -> Bool {
  claim result == any key: (LanguageId, Text) { @history.row(key)?.user_id == user_id }

  for row in @history.all() {
    if row.value().user_id == user_id { return true }
  }

  false
}

pub fn State.languages_falling_back_on(self, id: LanguageId) -> List<LanguageId> {
  claim every other: LanguageId { result.has(other) == (@fallbacks.row(other) == id) }

  @fallbacks.all().keys().filter(other => @fallbacks.get(other) == id)
}

pub fn State.languages_that_prepared(self, screen_id: ScreenId) -> List<LanguageId> {
  claim every id: LanguageId {
    result.has(id) == (@languages.has(id) and @prepared.has((id, screen_id)))
  }

  @languages.all().keys().filter(id => @prepared.has((id, screen_id)))
}
