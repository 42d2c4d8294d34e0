// Why a request from a page that's behind is refused. A mutation gathers every reason that applies
// before it refuses, so that the person's next try can be accepted. Each `about_` function compares
// one thing that they saw with what's saved, and is empty if they're up to date on it.
// share/known.stet has the page's half.
import calls
import ../share/board {
  ChangeId, LanguageId, NamedLanguage, PlacedChange, Screen, ScreenId, ScreenVersion,
}
import ../share/marks { Marks, WaitingWork }
import ../share/news { News }
import ../share/sighting { ChangeSighting, Sighting }
import ./access
import ./state { State }

pub data Reason { sentence: Text, told: List<News> = [], is_deletion: Bool = false }

pub fn check_none(reasons: [Reason]) {
  claim succeeds == reasons.is_empty()

  if reasons.is_empty() { return }
  message = Set.of(reasons.map(it => it.sentence)).keys().join(" ")
  refusal = if reasons.all(it => it.is_deletion) {
    calls.not_found(message)
  } else {
    calls.invalid("{message} Nothing was saved.")
  }

  fail news.attach(refusal, reasons.flat_map(it => it.told))
}

// ## What a lead saw

pub spec fn is_still_named(db: State, seen: NamedLanguage) -> Bool {
  db.languages.row(seen.id) is some(saved)
    and saved.name == seen.name
    and saved.renames == seen.renames
}

pub fn about_language(db: State, seen: NamedLanguage) -> List<Reason> {
  claim result.is_empty() == is_still_named(db, seen)

  saved = db.languages.get(seen.id) else return [deleted("language")]
  now = NamedLanguage { id: seen.id, name: saved.name, renames: saved.renames }
  if now == seen { return [] }
  sentence = "{seen.name} has been renamed since you saw it, and is now called {saved.name}."
  [Reason { sentence, told: [:renamed(now)] }]
}

pub fn about_wordings(db: State, seen: [ScreenVersion]) -> List<Reason> {
  claim result.is_empty() == every it in seen {
    db.screens.has(it.screen_id) and db.version_of(it.screen_id) == it.version
  }

  var found = List<Reason>()
  reworded = seen
    .filter(it => db.screens.has(it.screen_id) and db.version_of(it.screen_id) != it.version)
    .map(it => ScreenVersion { ..it, version: db.version_of(it.screen_id) })
  if not reworded.is_empty() {
    names = reworded.map(it => quoted(db, it.screen_id)).join(" and ")
    found.push(Reason {
      sentence: "The wording of {names} has changed since you saw it.",
      told: reworded.map(it => News.reworded(it)),
    })
  }

  if seen.any(it => not db.screens.has(it.screen_id)) { found.push(deleted("screen")) }
  found
}

pub fn about_new_wording(db: State, screen_id: ScreenId, seen: Sighting<ChangeId>) -> List<Reason> {
  claim result.is_empty()
    == (db.screens.has(screen_id)
      and db.waiting.row(screen_id)?.id == seen.value
      and not seen.is_untold)

  departure: List<Reason> = match find_change(db, screen_id, seen.value) {
    some(it) if it.screen_id != screen_id => [moved(db, it)]
    _ if not db.screens.has(screen_id) => [deleted("screen")]
    some(_) => []
    none => [ended(db, screen_id, seen.value)]
  }

  if departure.is_empty() and not seen.is_untold { return [] }
  now = db.waiting.get(screen_id) else return departure.map(it => Reason {
    ..it,
    told: it.told + [:new_wording(screen_id, none)],
  })

  sentence = "The new wording for {quoted(db, screen_id)} has changed since you saw it, and is now “{now.note}”."
  departure + [Reason { sentence, told: [:new_wording(screen_id, now.id)] }]
}

pub fn about_fallback(db: State, id: LanguageId, seen: Sighting<LanguageId?>) -> List<Reason> {
  claim if succeeds {
    result.is_empty() == (db.fallbacks.row(id) == seen.value and not seen.is_untold)
  }

  now = db.fallbacks.get(id)
  if not seen.is_behind(now) { return [] }
  name: Text = if now is some(other) { access.language(db, other).name } else { "English" }
  sentence = "The fallback has changed since you saw it, and is now {name}."
  [Reason { sentence, told: [:fallback(id, now)] }]
}

// ## What a manager saw of a change

pub spec fn is_still_placed(db: State, seen: PlacedChange) -> Bool {
  db.screens.has(seen.screen_id)
    and db.waiting.row(seen.screen_id) is some(saved)
    and saved.id == seen.id
    and saved.moves == seen.moves
}

pub fn about_place(db: State, seen: PlacedChange) -> List<Reason> {
  claim result.is_empty() == is_still_placed(db, seen)

  match find_change(db, seen.screen_id, seen.id) {
    some(now) if now != seen => [moved(db, now)]
    some(_) if db.screens.has(seen.screen_id) => []
    else => [ended(db, seen.screen_id, seen.id)]
  }
}

// Whether that very change is waiting, each language has just the marks that were seen, and the
// manager is owed no warning.
pub spec fn is_as_seen(db: State, seen: ChangeSighting) -> Bool {
  marks = seen.marks.value
  db.waiting.row(marks.screen_id)?.id == marks.change_id
    and seen.moved_from is none
    and not seen.marks.is_untold
    and every id: LanguageId {
      marks.ready_in.has(id) == (db.languages.has(id) and db.ready.has((id, marks.screen_id)))
        and marks.prepared_in.has(id)
          == (db.languages.has(id) and db.prepared.has((id, marks.screen_id)))
    }
}

pub fn about_change(db: State, seen: ChangeSighting, is_only_one: Bool) -> List<Reason> {
  claim if result.is_empty() { db.screens.has(seen.screen_id()) and is_as_seen(db, seen) }

  shown = seen.marks.value
  now = find_change(db, shown.screen_id, shown.change_id)
    else return [ended(db, shown.screen_id, shown.change_id)]
  screen = quoted(db, now.screen_id)
  var found = List<Reason>()
  if seen.moved_from is not none or shown.screen_id != now.screen_id {
    subject: Text = match db.screens.get(seen.moved_from else shown.screen_id) {
      some(was) if not is_only_one => "The change to “{was.name}”"
      else => "That change"
    }

    found.push(moved(db, now, subject: subject))
  }

  marks = marks_of(db, now)
  if seen.marks.is_untold or shown.differ_from(marks) {
    sentence = "The marks for {screen} have changed since you saw them."
    found.push(Reason { sentence, told: [:marked(marks)] })
  }

  found
}

// ## What a manager saw of a screen

pub spec fn is_as_asked(db: State, id: ScreenId, asked: WaitingWork?) -> Bool {
  db.waiting.row(id)?.id == asked?.change_id
    and if asked is some(work) {
      every it: LanguageId {
        work.prepared_in.has(it) == (db.languages.has(it) and db.prepared.has((it, id)))
      }
    }
}

pub fn about_screen(now: Screen, seen: Sighting<Screen>) -> List<Reason> {
  if not seen.is_behind(now) { return [] }
  area: Text = if now.area.is_empty() { "no area" } else { now.area }
  sentence = "“{seen.value.name}” has been edited since you saw it, and is now called “{now.name}”, in {area}."
  [Reason { sentence, told: [:edited(now)] }]
}

// The question about deleting is put afresh each time, so this has no News for the page to keep.
pub fn about_waiting_work(db: State, screen: Screen, asked: WaitingWork?) -> List<Reason> {
  claim if succeeds and result.is_empty() { is_as_asked(db, screen.id, asked) }

  change = db.waiting.get(screen.id) else {
    if asked is none { return [] }
    return [
      Reason {
        sentence: "“{screen.name}” now has no change waiting, since the one that you were asked about has been moved, shipped or called off.",
      },
    ]
  }

  prepared_in = db.languages_that_prepared(screen.id)
  if asked == WaitingWork { change_id: change.id, prepared_in } { return [] }
  names = prepared_in.map(id => Text(access.language(db, id).name))
  languages: Text = if names.is_empty() { "no language" } else { names.join(" and ") }
  difference: Text = if asked?.change_id == change.id {
    "The marks on the change to “{screen.name}” have changed since you were asked"
  } else {
    "“{screen.name}” now has a change waiting that you weren't asked about"
  }

  [Reason { sentence: "{difference}: “{change.note}”, prepared in {languages}." }]
}

// ## What several of those need

fn deleted(what: Str) -> Reason {
  Reason { sentence: "That {what} has been deleted.", is_deletion: true }
}

// Where this change is waiting now, if it still is. It's likely to be where it was seen.
fn find_change(db: State, seen_on: ScreenId, id: ChangeId) -> PlacedChange? {
  if db.waiting.get(seen_on) is some(it) and it.id == id {
    return PlacedChange { id, screen_id: seen_on, moves: it.moves }
  }

  (screen_id, change) = try db.waiting.all().to_list().first_where(((_, it)) => it.id == id)
  PlacedChange { id, screen_id, moves: change.moves }
}

fn marks_of(db: State, change: PlacedChange) -> Marks {
  Marks {
    change_id: change.id,
    screen_id: change.screen_id,
    ready_in: db.languages.all().keys().filter(id => db.ready.has((id, change.screen_id))),
    prepared_in: db.languages_that_prepared(change.screen_id),
  }
}

fn moved(db: State, now: PlacedChange, subject: Str = "That change") -> Reason {
  Reason {
    sentence: "{subject} has been moved since you saw it, and is now for {quoted(db, now.screen_id)}.",
    told: [:moved(marks_of(db, now), now.moves)],
  }
}

fn ended(db: State, seen_on: ScreenId, id: ChangeId) -> Reason {
  told: List<News> = [:ended(id)]
  if not db.screens.has(seen_on) {
    sentence = "The screen that you saw that change on has been deleted."
    return Reason { sentence, told, is_deletion: true }
  }

  Reason {
    sentence: "That change to {quoted(db, seen_on)} has since been shipped or called off.",
    told,
  }
}

// The name of a screen that's on the board.
fn quoted(db: State, id: ScreenId) -> Text {
  screen = db.screens.get(id) else panic("it's on the board")
  "“{screen.name}”"
}
