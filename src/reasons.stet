// Why a request from a page that's behind is refused. A mutation gathers every reason that applies
// before it refuses, so that the person's next try can be accepted.
import calls
import ../share/board { ChangeId, PlacedChange, ScreenId }
import ../share/news { News }
import ./state { State }

pub data Reason { sentence: Text, told: List<News> = [], is_deletion: Bool = false }

pub fn check_none(reasons: [Reason]) {
  claim succeeds == reasons.is_empty()

  if reasons.is_empty() { return }
  message = Set.of(reasons.map(it => it.sentence)).keys().join(" ")
  refusal = if reasons.all(it => it.is_deletion) {
    calls.not_found(message)
  } else {
    calls.invalid("{message} Nothing was saved.")
  }

  fail news.attach(refusal, reasons.flat_map(it => it.told))
}

pub fn deleted(what: Str) -> Reason {
  Reason { sentence: "That {what} has been deleted.", is_deletion: true }
}

// This is empty if the change is still waiting on that screen.
pub fn departure(db: State, screen_id: ScreenId, change_id: ChangeId) -> List<Reason> {
  claim result.is_empty()
    == (db.screens.has(screen_id) and db.waiting.row(screen_id)?.id == change_id)

  if db.screens.has(screen_id) and db.waiting.get(screen_id)?.id == change_id { return [] }
  if db.waiting.all().to_list().first_where(((_, it)) => it.id == change_id)
      is some((now_for, it)) {
    return [moved(db, PlacedChange { id: change_id, screen_id: now_for, moves: it.moves })]
  }

  screen = db.screens.get(screen_id) else return [deleted("screen")]
  [Reason { sentence: "That change to “{screen.name}” has since been shipped or called off." }]
}

pub fn moved(db: State, now: PlacedChange) -> Reason {
  Reason {
    sentence: "That change has been moved since you saw it, and is now for {quoted(db, now.screen_id)}.",
    told: [:moved(now)],
  }
}

// The name of a screen that's on the board.
pub fn quoted(db: State, id: ScreenId) -> Text {
  screen = db.screens.get(id) else panic("it's on the board")
  "“{screen.name}”"
}
