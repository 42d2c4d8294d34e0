// Why a request from a page that's behind is refused. A mutation gathers every reason that applies
// before it refuses, so that the person's next try can be accepted.
import calls
import ../share/board { ChangeId, PlacedChange, ScreenId }
import ../share/news { News }
import ../share/shipping { Marks }
import ./state { State }

pub data Reason { sentence: Text, told: List<News> = [], is_deletion: Bool = false }

pub fn check_none(reasons: [Reason]) {
  claim succeeds == reasons.is_empty()

  if reasons.is_empty() { return }
  message = Set.of(reasons.map(it => it.sentence)).keys().join(" ")
  refusal = if reasons.all(it => it.is_deletion) {
    calls.not_found(message)
  } else {
    calls.invalid("{message} Nothing was saved.")
  }

  fail news.attach(refusal, reasons.flat_map(it => it.told))
}

pub fn deleted(what: Str) -> Reason {
  Reason { sentence: "That {what} has been deleted.", is_deletion: true }
}

// Where this change is waiting now, if it still is. It's likely to be where it was seen.
pub fn find_change(db: State, seen_on: ScreenId, id: ChangeId) -> PlacedChange? {
  if db.waiting.get(seen_on) is some(it) and it.id == id {
    return PlacedChange { id, screen_id: seen_on, moves: it.moves }
  }

  (screen_id, change) = try db.waiting.all().to_list().first_where(((_, it)) => it.id == id)
  PlacedChange { id, screen_id, moves: change.moves }
}

pub fn marks_of(db: State, change: PlacedChange) -> Marks {
  language_ids = db.languages.all().keys()
  Marks {
    change_id: change.id,
    screen_id: change.screen_id,
    ready_in: language_ids.filter(id => db.ready.has((id, change.screen_id))),
    prepared_in: language_ids.filter(id => db.prepared.has((id, change.screen_id))),
  }
}

pub fn moved(db: State, now: PlacedChange, subject: Str = "That change") -> Reason {
  Reason {
    sentence: "{subject} has been moved since you saw it, and is now for {quoted(db, now.screen_id)}.",
    told: [:moved(marks_of(db, now), now.moves)],
  }
}

pub fn ended(db: State, seen_on: ScreenId, id: ChangeId) -> Reason {
  told: List<News> = [:ended(id)]
  if not db.screens.has(seen_on) {
    sentence = "The screen that you saw that change on has been deleted."
    return Reason { sentence, told, is_deletion: true }
  }

  Reason {
    sentence: "That change to {quoted(db, seen_on)} has since been shipped or called off.",
    told,
  }
}

// The name of a screen that's on the board.
pub fn quoted(db: State, id: ScreenId) -> Text {
  screen = db.screens.get(id) else panic("it's on the board")
  "“{screen.name}”"
}
