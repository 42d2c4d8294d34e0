// What a lead says about their own language: which screens are ready, which new wording is, and
// what to show otherwise.
import calls { Seen }
import server/backend { Tx }
import ../share/board { ChangeId, LanguageId, NamedLanguage, ScreenId, ScreenVersion }
import ../share/news { News }
import ./access
import ./history
import ./reasons { Reason }
import ./state { Happening, State }

// This takes the new value and doesn't toggle, so two leads who tick the same box agree.
export mutation set_ready(
  edit db: State,
  edit tx: Tx,
  language: NamedLanguage,
  screens: List<ScreenVersion>,
  is_ready: Bool,
) {
  // A lead is never refused, unless the language has gone or been renamed, or one of the screens
  // has gone or been reworded.
  claim succeeds
    == ((old db).leads.has((language.id, (old tx).user_id))
      and is_still_named(old db, language)
      and every it in screens {
        (old db).screens.has(it.screen_id) and (old db).version_of(it.screen_id) == it.version
      })

  // Just the screens that were asked for change, and only in this language.
  claim if succeeds {
    every key: (LanguageId, ScreenId) {
      is_asked = key.0 == language.id and screens.any(it => it.screen_id == key.1)
      db.ready.has(key) == if is_asked { is_ready } else { (old db).ready.has(key) }
    }
  }

  access.check_may_lead(db, tx, language.id)
  reasons.check_none(renaming(db, language) + rewording(db, screens))
  var changed = List<Text>()
  for seen in screens {
    // `changed` has the names of just those screens whose readiness has changed so far.
    invariant every key: (LanguageId, ScreenId) {
      if db.ready.has(key) != (old db).ready.has(key) {
        key.0 == language.id
          and db.ready.has(key) == is_ready
          and db.screens.row(key.1) is some(it)
          and changed.has(it.name)
      }
    }

    invariant every name in changed {
      any id: ScreenId {
        db.screens.row(id)?.name == name
          and db.ready.has((language.id, id)) == is_ready
          and (old db).ready.has((language.id, id)) != is_ready
      }
    }

    screen = access.screen(db, seen.screen_id)
    key = (language.id, seen.screen_id)
    if db.ready.has(key) == is_ready { continue }
    if is_ready {
      db.ready.put(key, ())
      db.out_of_date.remove(key)
    } else {
      db.ready.remove(key)
    }

    changed.push(screen.name)
  }

  if changed.is_empty() { return }
  what: Happening = if is_ready { :marked_ready(changed) } else { :marked_not_ready(changed) }
  history.record(edit db, edit tx, language.id, what)
}

// Marks a screen's waiting wording. `change_id` is the change that the lead saw, and `is_untold`
// says that it has taken another's place on their page, which they haven't been told.
export mutation set_prepared(
  edit db: State,
  edit tx: Tx,
  language: NamedLanguage,
  screen_id: ScreenId,
  change_id: ChangeId,
  is_ready: Bool,
  is_untold: Bool = false,
) {
  claim succeeds
    == ((old db).leads.has((language.id, (old tx).user_id))
      and is_still_named(old db, language)
      and (old db).screens.has(screen_id)
      and (old db).waiting.row(screen_id)?.id == change_id
      and not is_untold)
  claim if succeeds { db.prepared.has((language.id, screen_id)) == is_ready }

  // No other mark changes, and nor does anything that shoppers see.
  claim db.prepared.differs_only_at((old db).prepared, (language.id, screen_id))
  claim identical(db, State { ..old db, prepared: db.prepared, history: db.history })

  access.check_may_lead(db, tx, language.id)
  reasons.check_none(renaming(db, language) + replacement(db, screen_id, change_id, is_untold))
  screen = access.screen(db, screen_id)
  key = (language.id, screen_id)
  if db.prepared.has(key) == is_ready { return }

  if is_ready {
    db.prepared.put(key, ())
    history.record(edit db, edit tx, language.id, :prepared(screen.name))
  } else {
    db.prepared.remove(key)
    history.record(edit db, edit tx, language.id, :unprepared(screen.name))
  }
}

// A fallback of none is English. `seen` is the one that the lead meant to replace, and
// `is_untold` says that their page has shown another since, which they haven't been told.
export mutation set_fallback(
  edit db: State,
  edit tx: Tx,
  language: NamedLanguage,
  seen: Seen<LanguageId?>,
  fallback: NamedLanguage?,
  is_untold: Bool = false,
) {
  claim if succeeds { db.fallbacks.row(language.id) == fallback?.id }
  claim every id: LanguageId {
    id == language.id or db.fallbacks.row(id) == (old db).fallbacks.row(id)
  }

  // Nobody replaces a fallback that they haven't seen.
  claim if succeeds {
    seen.value == (old db).fallbacks.row(language.id) and not is_untold
  }

  // Nor is one chosen for a language, or from a language, that's been renamed since they saw it.
  claim if succeeds { is_still_named(old db, language) }
  claim if succeeds and fallback is some(other) { is_still_named(old db, other) }

  access.check_may_lead(db, tx, language.id)
  chosen_renaming = if fallback is some(other) { renaming(db, other) } else { [] }
  reasons.check_none(
    renaming(db, language)
      + chosen_renaming
      + other_fallback(db, language.id, seen.value, is_untold)
  )
  if fallback?.id == language.id { fail calls.invalid("A language can't fall back on itself.") }
  if fallback?.id == db.fallbacks.get(language.id) { return }

  if fallback is some(other) {
    db.fallbacks.put(language.id, other.id)
    history.record(edit db, edit tx, language.id, :chose_fallback(other.name))
  } else {
    db.fallbacks.remove(language.id)
    history.record(edit db, edit tx, language.id, :chose_fallback("English"))
  }
}

// ## What the lead saw

spec fn is_still_named(db: State, seen: NamedLanguage) -> Bool {
  db.languages.row(seen.id) is some(saved)
    and saved.name == seen.name
    and saved.renames == seen.renames
}

fn renaming(db: State, seen: NamedLanguage) -> List<Reason> {
  claim result.is_empty() == is_still_named(db, seen)

  saved = db.languages.get(seen.id) else return [reasons.deleted("language")]
  now = NamedLanguage { id: seen.id, name: saved.name, renames: saved.renames }
  if now == seen { return [] }
  sentence = "{seen.name} has been renamed since you saw it, and is now called {saved.name}."
  [Reason { sentence, told: [:renamed(now)] }]
}

fn rewording(db: State, seen: [ScreenVersion]) -> List<Reason> {
  claim result.is_empty() == every it in seen {
    db.screens.has(it.screen_id) and db.version_of(it.screen_id) == it.version
  }

  var found = List<Reason>()
  reworded = seen
    .filter(it => db.screens.has(it.screen_id) and db.version_of(it.screen_id) != it.version)
    .map(it => ScreenVersion { ..it, version: db.version_of(it.screen_id) })
  if not reworded.is_empty() {
    names = reworded.map(it => reasons.quoted(db, it.screen_id)).join(" and ")
    found.push(Reason {
      sentence: "The wording of {names} has changed since you saw it.",
      told: reworded.map(it => News.reworded(it)),
    })
  }

  if seen.any(it => not db.screens.has(it.screen_id)) { found.push(reasons.deleted("screen")) }
  found
}

fn replacement(db: State, screen_id: ScreenId, seen: ChangeId, is_untold: Bool) -> List<Reason> {
  claim result.is_empty()
    == (db.screens.has(screen_id) and db.waiting.row(screen_id)?.id == seen and not is_untold)

  departure: List<Reason> = match reasons.find_change(db, screen_id, seen) {
    some(it) if it.screen_id != screen_id => [reasons.moved(db, it)]
    _ if not db.screens.has(screen_id) => [reasons.deleted("screen")]
    some(_) => []
    none => [reasons.ended(db, screen_id, seen)]
  }

  if departure.is_empty() and not is_untold { return [] }
  now = db.waiting.get(screen_id) else return departure.map(it => Reason {
    ..it,
    told: it.told + [:new_wording(screen_id, none)],
  })

  sentence = "The new wording for {reasons.quoted(db, screen_id)} has changed since you saw it, and is now “{now.note}”."
  departure + [Reason { sentence, told: [:new_wording(screen_id, now.id)] }]
}

fn other_fallback(db: State, id: LanguageId, seen: LanguageId?, is_untold: Bool) -> List<Reason> {
  claim if succeeds {
    result.is_empty() == (db.fallbacks.row(id) == seen and not is_untold)
  }

  now = db.fallbacks.get(id)
  if now == seen and not is_untold { return [] }
  name: Text = if now is some(other) { access.language(db, other).name } else { "English" }
  sentence = "The fallback has changed since you saw it, and is now {name}."
  [Reason { sentence, told: [:fallback(id, now)] }]
}
