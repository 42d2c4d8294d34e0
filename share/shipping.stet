// What shipping new wording would do to each language.
import ./board { Board, Change, Language }

// Whether shipping this change would take a ready screen away from this language.
pub fn is_at_risk(language: Language, change: Change) -> Bool {
  language.ready.has(change.screen_id) and not language.prepared.has(change.screen_id)
}

pub fn at_risk_count(board: Board, language: Language) -> Int {
  board.waiting.count(change => is_at_risk(language, change))
}
