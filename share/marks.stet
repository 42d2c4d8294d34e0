// What each language has marked on a screen that has a change waiting.
import ./board { Board, Change, ChangeId, Language, LanguageId, ScreenId }

// Whether shipping this change would take a ready screen away from this language.
pub fn is_at_risk(language: Language, change: Change) -> Bool {
  language.ready.has(change.screen_id) and not language.prepared.has(change.screen_id)
}

pub fn at_risk_count(board: Board, language: Language) -> Int {
  board.waiting.count(change => is_at_risk(language, change))
}

// The languages in which a change's screen is ready, and those that have prepared the change.
pub data Marks {
  change_id: ChangeId,
  screen_id: ScreenId,
  ready_in: List<LanguageId>,
  prepared_in: List<LanguageId>,
}

// Two screens are ready in different languages anyway, so after a move only what's prepared counts.
pub fn Marks.differ_from(self, other: Marks) -> Bool {
  @prepared_in != other.prepared_in
    or (@screen_id == other.screen_id and @ready_in != other.ready_in)
}

pub fn Marks.of(board: Board, change: Change) -> Marks {
  Marks {
    change_id: change.id,
    screen_id: change.screen_id,
    ready_in: board.languages.filter(it => it.ready.has(change.screen_id)).map(it => it.id),
    prepared_in: board.languages_that_prepared(change.screen_id).map(it => it.id),
  }
}

// What would go with a screen that has a change waiting, if it were deleted.
pub data WaitingWork { change_id: ChangeId, prepared_in: List<LanguageId> }

pub fn WaitingWork.of(board: Board, change: Change) -> WaitingWork {
  WaitingWork { change_id: change.id, prepared_in: Marks.of(board, change).prepared_in }
}
