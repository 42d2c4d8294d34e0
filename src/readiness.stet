// What a lead says about their own language: which screens are ready, which new wording is, and
// what to show otherwise.
import calls
import server/backend { Tx }
import ../share/board { ChangeId, LanguageId, NamedLanguage, ScreenId, ScreenVersion }
import ../share/sighting { Sighting }
import ./access
import ./history
import ./reasons
import ./state { Happening, State }

// This takes the new value and doesn't toggle, so two leads who tick the same box agree.
export mutation set_ready(
  edit db: State,
  edit tx: Tx,
  language: NamedLanguage,
  screens: List<ScreenVersion>,
  is_ready: Bool,
) {
  // A lead is never refused, unless the language has gone or been renamed, or one of the screens
  // has gone or been reworded.
  claim succeeds
    == ((old db).leads.has((language.id, (old tx).user_id))
      and reasons.is_still_named(old db, language)
      and every it in screens {
        (old db).screens.has(it.screen_id) and (old db).version_of(it.screen_id) == it.version
      })

  // Just the screens that were asked for change, and only in this language.
  claim if succeeds {
    every key: (LanguageId, ScreenId) {
      is_asked = key.0 == language.id and screens.any(it => it.screen_id == key.1)
      db.ready.has(key) == if is_asked { is_ready } else { (old db).ready.has(key) }
    }
  }

  access.check_may_lead(db, tx, language.id)
  reasons.check_none(reasons.about_language(db, language) + reasons.about_wordings(db, screens))
  var changed = List<Text>()
  for seen in screens {
    // `changed` has the names of just those screens whose readiness has changed so far.
    invariant every key: (LanguageId, ScreenId) {
      if db.ready.has(key) != (old db).ready.has(key) {
        key.0 == language.id
          and db.ready.has(key) == is_ready
          and db.screens.row(key.1) is some(it)
          and changed.has(it.name)
      }
    }

    invariant every name in changed {
      any id: ScreenId {
        db.screens.row(id)?.name == name
          and db.ready.has((language.id, id)) == is_ready
          and (old db).ready.has((language.id, id)) != is_ready
      }
    }

    screen = access.screen(db, seen.screen_id)
    key = (language.id, seen.screen_id)
    if db.ready.has(key) == is_ready { continue }
    if is_ready {
      db.ready.put(key, ())
      db.out_of_date.remove(key)
    } else {
      db.ready.remove(key)
    }

    changed.push(screen.name)
  }

  if changed.is_empty() { return }
  what: Happening = if is_ready { :marked_ready(changed) } else { :marked_not_ready(changed) }
  history.record(edit db, edit tx, language.id, what)
}

// Marks a screen's waiting wording. `seen` is the change that the lead saw there.
export mutation set_prepared(
  edit db: State,
  edit tx: Tx,
  language: NamedLanguage,
  screen_id: ScreenId,
  seen: Sighting<ChangeId>,
  is_ready: Bool,
) {
  claim succeeds
    == ((old db).leads.has((language.id, (old tx).user_id))
      and reasons.is_still_named(old db, language)
      and (old db).screens.has(screen_id)
      and (old db).waiting.row(screen_id)?.id == seen.value
      and not seen.is_untold)
  claim if succeeds { db.prepared.has((language.id, screen_id)) == is_ready }

  // No other mark changes, and nor does anything that shoppers see.
  claim db.prepared.differs_only_at((old db).prepared, (language.id, screen_id))
  claim identical(db, State { ..old db, prepared: db.prepared, history: db.history })

  access.check_may_lead(db, tx, language.id)
  reasons.check_none(
    reasons.about_language(db, language) + reasons.about_new_wording(db, screen_id, seen)
  )
  screen = access.screen(db, screen_id)
  key = (language.id, screen_id)
  if db.prepared.has(key) == is_ready { return }

  if is_ready {
    db.prepared.put(key, ())
    history.record(edit db, edit tx, language.id, :prepared(screen.name))
  } else {
    db.prepared.remove(key)
    history.record(edit db, edit tx, language.id, :unprepared(screen.name))
  }
}

// A fallback of none is English. `seen` is the one that the lead meant to replace.
export mutation set_fallback(
  edit db: State,
  edit tx: Tx,
  language: NamedLanguage,
  seen: Sighting<LanguageId?>,
  fallback: NamedLanguage?,
) {
  claim if succeeds { db.fallbacks.row(language.id) == fallback?.id }
  claim every id: LanguageId {
    id == language.id or db.fallbacks.row(id) == (old db).fallbacks.row(id)
  }

  // Nobody replaces a fallback that they haven't seen.
  claim if succeeds {
    seen.value == (old db).fallbacks.row(language.id) and not seen.is_untold
  }

  // Nor is one chosen for a language, or from a language, that's been renamed since they saw it.
  claim if succeeds { reasons.is_still_named(old db, language) }
  claim if succeeds and fallback is some(other) { reasons.is_still_named(old db, other) }

  access.check_may_lead(db, tx, language.id)
  about_chosen = if fallback is some(other) { reasons.about_language(db, other) } else { [] }
  reasons.check_none(
    reasons.about_language(db, language)
      + about_chosen
      + reasons.about_fallback(db, language.id, seen)
  )
  if fallback?.id == language.id { fail calls.invalid("A language can't fall back on itself.") }
  if fallback?.id == db.fallbacks.get(language.id) { return }

  if fallback is some(other) {
    db.fallbacks.put(language.id, other.id)
    history.record(edit db, edit tx, language.id, :chose_fallback(other.name))
  } else {
    db.fallbacks.remove(language.id)
    history.record(edit db, edit tx, language.id, :chose_fallback("English"))
  }
}
