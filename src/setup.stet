// Filling an empty board with the sample, and emptying it again for real work.
import calls { Seen }
import time
import server/backend { Tx }
import ../share/board { Board, LanguageId, NamedLanguage, ScreenId, ScreenVersion, Steps }
import ../share/sighting { Sighting }
import ./access
import ./journeys { JourneyDetails }
import ./languages { LanguageDetails }
import ./leads
import ./names
import ./overview
import ./readiness
import ./roles { Role }
import ./sample { SampleLanguage }
import ./screens { ScreenDetails }
import ./state { State }

// This goes through the same mutations as people do, so the sample follows every rule.
export mutation load_sample(edit db: State, edit tx: Tx) {
  claim if succeeds { (old tx).role >= Role.manager.rank() }
  claim if succeeds {
    (old db).screens.size() == 0 and (old db).languages.size() == 0
  }

  access.check_may_plan(tx)
  if not overview.whole_board(db).is_empty() {
    fail calls.invalid("The sample can only be loaded onto an empty board.")
  }

  before = copy db
  var screen_ids = List<ScreenId>()
  for screen in sample.SampleScreen.all {
    details = ScreenDetails { name: screen.title, area: screen.area }
    screen_ids.push(screens.add(edit db, edit tx, details))
  }

  for (name, visited) in sample.journeys {
    steps = Steps.of(visited.map(screen => screen_ids[Int(screen)]))
      else panic("the sample's journeys are short")
    _ = journeys.add(edit db, edit tx, JourneyDetails { name, steps })
  }

  var added = Map<Text, NamedLanguage>()
  for language in sample.languages {
    invariant is_work_of(before, db, tx.user_id)
    invariant only_adds_entries_by(before, db, tx.user_id)
    invariant db.has_distinct_languages()
    invariant if before.has_no_strays() { db.has_no_strays() }
    invariant every id: LanguageId {
      if db.languages.row(id) is some(it) { not names.is_english(it.name) }
    }

    fallback = language.fallback.map(name => added[name])
    added[language.name] = add_language(edit db, edit tx, language, screen_ids, fallback)
  }

  // The proofs of these rules can't follow the loops above, so here they rest on a test.
  keeps_rules = state.names_are_clear(before, db)
    and state.history_is_complete(before, db)
    and state.history_is_true(before, db, tx.now)
  if not keeps_rules { panic("each of those mutations keeps the rules") }
}

// Whether this person leads each language whose readiness or fallback has changed.
spec fn is_work_of(before: State, after: State, user_id: Str) -> Bool {
  (every key: (LanguageId, ScreenId) {
    after.ready.row(key) == before.ready.row(key) or after.leads.has((key.0, Text(user_id)))
  })
    and every id: LanguageId {
      after.fallbacks.row(id) == before.fallbacks.row(id) or after.leads.has((id, Text(user_id)))
    }
}

// Whether the history is as it was, apart from new entries by this person.
spec fn only_adds_entries_by(before: State, after: State, user_id: Str) -> Bool {
  every key: (LanguageId, Text) {
    identical(after.history.row(key), before.history.row(key))
      or (not before.history.has(key) and after.history.row(key)?.user_id == user_id)
  }
}

fn add_language(
  edit db: State,
  edit tx: Tx,
  language: SampleLanguage,
  screen_ids: [ScreenId],
  fallback: NamedLanguage?,
) -> NamedLanguage {
  claim if succeeds { only_adds_entries_by(old db, db, (old tx).user_id) }
  claim if succeeds and (old db).has_distinct_languages() { db.has_distinct_languages() }
  claim if succeeds and (old db).has_no_strays() { db.has_no_strays() }

  launch = if language.days_to_launch is some(days) {
    time.date(tx.now).plus_days(days)
  } else {
    none
  }

  id = languages.add(edit db, edit tx, LanguageDetails { name: language.name, launch })
  added = NamedLanguage { id, name: language.name, renames: 0 }
  if language.ready.is_empty() { return added }

  // Only a lead can mark screens ready, so whoever loads the sample becomes one.
  leads.appoint(edit db, edit tx, id, copy tx.user_id)
  ready =
    language.ready.map(screen => ScreenVersion { screen_id: screen_ids[Int(screen)], version: 0 })
  readiness.set_ready(edit db, edit tx, added, ready, true)
  readiness.set_fallback(edit db, edit tx, added, Sighting<LanguageId?>.of(none), fallback)
  added
}

// The people and their roles stay.
export mutation clear(edit db: State, edit tx: Tx, seen: Seen<Board>) {
  claim if succeeds { (old tx).role >= Role.admin.rank() }
  claim identical(db.names, (old db).names)

  access.check_may_clear(tx)
  seen.check_unchanged(overview.whole_board(db))
  _ = db.screens.remove_range(:all)
  _ = db.journeys.remove_range(:all)
  _ = db.languages.remove_range(:all)
  _ = db.leads.remove_range(:all)
  _ = db.waiting.remove_range(:all)
  _ = db.wordings.remove_range(:all)
  _ = db.ready.remove_range(:all)
  _ = db.prepared.remove_range(:all)
  _ = db.fallbacks.remove_range(:all)
  _ = db.out_of_date.remove_range(:all)
  _ = db.history.remove_range(:all)
}
