// What a lead says about their own language: which screens are ready, and what to show otherwise.
import calls { Seen }
import server/backend { Tx }
import ../share/board { LanguageId, ScreenId }
import ./access
import ./state { State }

// This takes the new value and doesn't toggle, so two leads who tick the same box agree.
export mutation set_ready(
  edit db: State,
  edit tx: Tx,
  language_id: LanguageId,
  screen_ids: List<ScreenId>,
  is_ready: Bool,
) {
  access.check_may_lead(db, tx, language_id)
  for screen_id in screen_ids {
    _ = access.screen(db, screen_id)
    key = (language_id, screen_id)
    if is_ready { db.ready.put(key, ()) } else { db.ready.remove(key) }
  }
}

// A fallback of none is English. `seen` is the one that the lead meant to replace.
export mutation set_fallback(
  edit db: State,
  edit tx: Tx,
  language_id: LanguageId,
  seen: Seen<LanguageId?>,
  fallback: LanguageId?,
) {
  access.check_may_lead(db, tx, language_id)
  seen.check_unchanged(db.fallbacks.get(language_id))
  match fallback {
    some(other_id) => {
      if other_id == language_id { fail calls.invalid("A language can't fall back on itself.") }
      _ = access.language(db, other_id)
      db.fallbacks.put(language_id, other_id)
    }
    none => db.fallbacks.remove(language_id)
  }
}
