// What a lead says about their own language: which screens are ready, and what to show otherwise.
import calls { Seen }
import server/backend { Tx }
import ../share/board { LanguageId, ScreenId }
import ./access
import ./history
import ./state { Happening, State }

// This takes the new value and doesn't toggle, so two leads who tick the same box agree.
export mutation set_ready(
  edit db: State,
  edit tx: Tx,
  language_id: LanguageId,
  screen_ids: List<ScreenId>,
  is_ready: Bool,
) {
  // A lead is never refused, unless one of the screens or the language has gone.
  claim succeeds
    == ((old db).leads.has((language_id, (old tx).user_id))
      and (old db).languages.has(language_id)
      and every id in screen_ids { (old db).screens.has(id) })

  // Just the screens that were asked for change, and only in this language.
  claim if succeeds {
    every key: (LanguageId, ScreenId) {
      is_asked = key.0 == language_id and screen_ids.has(key.1)
      db.ready.has(key) == if is_asked { is_ready } else { (old db).ready.has(key) }
    }
  }

  access.check_may_lead(db, tx, language_id)
  var changed = List<Text>()
  for screen_id in screen_ids {
    // `changed` has the names of just those screens whose readiness has changed so far.
    invariant every key: (LanguageId, ScreenId) {
      if db.ready.has(key) != (old db).ready.has(key) {
        key.0 == language_id
          and db.ready.has(key) == is_ready
          and db.screens.row(key.1) is some(it)
          and changed.has(it.name)
      }
    }

    invariant every name in changed {
      any id: ScreenId {
        db.screens.row(id)?.name == name
          and db.ready.has((language_id, id)) == is_ready
          and (old db).ready.has((language_id, id)) != is_ready
      }
    }

    screen = access.screen(db, screen_id)
    key = (language_id, screen_id)
    if db.ready.has(key) == is_ready { continue }
    if is_ready { db.ready.put(key, ()) } else { db.ready.remove(key) }
    changed.push(screen.name)
  }

  if changed.is_empty() { return }
  what: Happening = if is_ready { :marked_ready(changed) } else { :marked_not_ready(changed) }
  history.record(edit db, edit tx, language_id, what)
}

// A fallback of none is English. `seen` is the one that the lead meant to replace.
export mutation set_fallback(
  edit db: State,
  edit tx: Tx,
  language_id: LanguageId,
  seen: Seen<LanguageId?>,
  fallback: LanguageId?,
) {
  claim if succeeds { db.fallbacks.row(language_id) == fallback }
  claim every id: LanguageId {
    id == language_id or db.fallbacks.row(id) == (old db).fallbacks.row(id)
  }

  // Nobody replaces a fallback that they haven't seen.
  claim if succeeds { seen.value == (old db).fallbacks.row(language_id) }

  access.check_may_lead(db, tx, language_id)
  seen.check_unchanged(db.fallbacks.get(language_id))
  if fallback == language_id { fail calls.invalid("A language can't fall back on itself.") }
  if fallback == db.fallbacks.get(language_id) { return }

  if fallback is some(other_id) {
    other = access.language(db, other_id)
    db.fallbacks.put(language_id, other_id)
    history.record(edit db, edit tx, language_id, :chose_fallback(other.name))
  } else {
    db.fallbacks.remove(language_id)
    history.record(edit db, edit tx, language_id, :chose_fallback("English"))
  }
}
