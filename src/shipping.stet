// What shipping does to the saved rows, once changes.stet has allowed it.
import server/backend { Tx }
import ../share/board { Board, LanguageId, ScreenId }
import ../share/forecast
import ./history
import ./overview
import ./state { Happening, State, Wording }

// Whether just these screens' changes have shipped, and nothing else but a history has changed.
pub spec fn has_shipped(was: State, now: State, screen_ids: [ScreenId]) -> Bool {
  identical(now.screens, was.screens)
    and identical(now.journeys, was.journeys)
    and identical(now.languages, was.languages)
    and identical(now.fallbacks, was.fallbacks)
    and (every id: ScreenId {
      if screen_ids.has(id) {
        not now.waiting.has(id)
          and now.wordings.row(id) is some(wording)
          and wording.version == was.version_of(id) + 1
          and was.waiting.row(id)?.note == wording.note
      } else {
        now.waiting.row(id) == was.waiting.row(id) and now.wordings.row(id) == was.wordings.row(id)
      }
    })
    and every key: (LanguageId, ScreenId) {
      has_marks(was, now, key, was.languages.has(key.0) and screen_ids.has(key.1))
    }
}

// Whether a screen's marks and label in one language are as shipping leaves them, or else
// untouched.
spec fn has_marks(was: State, now: State, key: (LanguageId, ScreenId), is_shipped: Bool) -> Bool {
  (ready, prepared, out_of_date) =
    (was.ready.has(key), was.prepared.has(key), was.out_of_date.has(key))
  if is_shipped {
    now.ready.has(key) == prepared
      and not now.prepared.has(key)
      and now.out_of_date.has(key) == (not prepared and (ready or out_of_date))
  } else {
    now.ready.has(key) == ready
      and now.prepared.has(key) == prepared
      and now.out_of_date.has(key) == out_of_date
  }
}

pub fn carry_out(edit db: State, screen_ids: [ScreenId]) {
  proved require every id in screen_ids { db.waiting.has(id) }
  proved require every i, id in screen_ids { not screen_ids[..i].has(id) }
  claim has_shipped(old db, db, screen_ids) and only_ships(old db, db)

  for done, id in screen_ids {
    invariant has_shipped(old db, db, screen_ids[..done]) and only_ships(old db, db)

    change = db.waiting.get(id) else panic("each is waiting")
    db.wordings.put(id, Wording { version: db.version_of(id) + 1, note: change.note })
    db.waiting.remove(id)
    ship_marks(edit db, id)
  }
}

// The rules' proofs need to know which tables are left alone, and which rows are this change's.
spec fn only_ships(was: State, now: State) -> Bool {
  identical(now.names, was.names)
    and identical(now.leads, was.leads)
    and identical(now.history, was.history)
    and now.waiting.has_same_origin(was.waiting)
    and now.wordings.has_same_origin(was.wordings)
    and now.ready.has_same_origin(was.ready)
    and now.prepared.has_same_origin(was.prepared)
    and now.out_of_date.has_same_origin(was.out_of_date)
}

// Puts each language's mark of the new wording in place of its mark of the old.
fn ship_marks(edit db: State, screen_id: ScreenId) {
  claim every key: (LanguageId, ScreenId) {
    has_marks(old db, db, key, db.languages.has(key.0) and key.1 == screen_id)
  }

  claim only_ships(old db, db)
  claim identical(db, State {
    ..old db,
    ready: db.ready,
    prepared: db.prepared,
    out_of_date: db.out_of_date,
  })

  language_ids = db.languages.all().keys()
  for done, language_id in language_ids {
    invariant only_ships(old db, db)
    invariant every it: (LanguageId, ScreenId) {
      has_marks(old db, db, it, language_ids[..done].has(it.0) and it.1 == screen_id)
    }

    key = (language_id, screen_id)
    if db.prepared.has(key) {
      db.prepared.remove(key)
      db.ready.put(key, ())
      db.out_of_date.remove(key)
    } else if db.ready.has(key) {
      db.ready.remove(key)
      db.out_of_date.put(key, ())
    }
  }
}

// ## The entries

// This goes by the marks, so it has to come before `carry_out`.
pub fn record(edit db: State, edit tx: Tx, screen_ids: [ScreenId]) {
  proved require every id in screen_ids { db.screens.has(id) }
  claim identical(db, State { ..old db, history: db.history })
  claim db.history.has_same_origin((old db).history)
  claim tx.user_id == (old tx).user_id and tx.now == (old tx).now and tx.role == (old tx).role
  claim if succeeds { entries_tell_of(old db, db, old tx, screen_ids) }
  claim if succeeds {
    every id: LanguageId {
      if db.languages.has(id) { has_its_entry(old db, db, id, screen_ids) }
    }
  }

  language_ids = db.languages.all().keys()
  for done, language_id in language_ids {
    invariant db.history.has_same_origin((old db).history)
    invariant entries_tell_of(old db, db, old tx, screen_ids)
    invariant every id in language_ids[..done] { has_its_entry(old db, db, id, screen_ids) }

    if shipping_entry(db, language_id, screen_ids) is some(what) {
      history.record(edit db, edit tx, language_id, what)
    }
  }
}

// None is for a language in which none of the screens is ready or prepared.
fn shipping_entry(db: State, id: LanguageId, screen_ids: [ScreenId]) -> Happening? {
  proved require every it in screen_ids { db.screens.has(it) }
  claim if result is some(what) {
    tells_of(db, id, screen_ids, what)
  } else {
    not is_affected(db, id, screen_ids)
  }

  prepared = screen_ids.filter(it => db.prepared.has((id, it)))
  at_risk = screen_ids.filter(it => db.ready.has((id, it)) and not db.prepared.has((id, it)))
  if prepared.is_empty() and at_risk.is_empty() { return none }
  :shipped(prepared.map(it => screen_name(db, it)), at_risk.map(it => screen_name(db, it)))
}

fn screen_name(db: State, id: ScreenId) -> Text {
  db.screens.get(id)?.name else panic("each is on the board")
}

spec fn is_affected(db: State, id: LanguageId, screen_ids: [ScreenId]) -> Bool {
  any it in screen_ids { db.ready.has((id, it)) or db.prepared.has((id, it)) }
}

spec fn has_its_entry(was: State, now: State, id: LanguageId, screen_ids: [ScreenId]) -> Bool {
  not is_affected(was, id, screen_ids) or any entry_id: Text {
    not was.history.has((id, entry_id)) and now.history.has((id, entry_id))
  }
}

// Whether the history is as it was, apart from this change's true entries.
spec fn entries_tell_of(was: State, now: State, tx: Tx, screen_ids: [ScreenId]) -> Bool {
  every key: (LanguageId, Text) {
    identical(now.history.row(key), was.history.row(key))
      or (not was.history.has(key)
        and was.languages.has(key.0)
        and now.history.row(key) is some(event)
        and event.user_id == tx.user_id
        and event.at == tx.now
        and tells_of(was, key.0, screen_ids, event.what))
  }
}

spec fn tells_of(db: State, id: LanguageId, screen_ids: [ScreenId], what: Happening) -> Bool {
  what is :shipped(ready, out_of_date)
    and not (ready.is_empty() and out_of_date.is_empty())
    and are_names_of(db, ready, screen_ids, it => db.prepared.has((id, it)))
    and are_names_of(
      db,
      out_of_date,
      screen_ids,
      it => db.ready.has((id, it)) and not db.prepared.has((id, it)),
    )
}

// Whether these are the names of just those of the screens that fit.
spec fn are_names_of(
  db: State,
  listed: [Text],
  screen_ids: [ScreenId],
  fits: fn(ScreenId) -> Bool,
) -> Bool {
  (every name in listed {
    any id in screen_ids { fits(id) and db.screens.row(id)?.name == name }
  })
    and every id in screen_ids {
      if fits(id) {
        db.screens.row(id) is some(screen) and listed.has(screen.name)
      }
    }
}

pub proof fn entries_are_true(was: State, now: State, tx: Tx, screen_ids: [ScreenId]) {
  require has_shipped(was, now, screen_ids) and entries_tell_of(was, now, tx, screen_ids)
  claim every key: (LanguageId, Text) {
    if not was.history.has(key) and now.history.row(key) is some(event) {
      if state.has_happened(was, now, key.0, event.what) returns is_true { is_true }
    }
  }

  prove every key: (LanguageId, Text) {
    if not was.history.has(key) and now.history.row(key) is some(event) {
      if state.has_happened(was, now, key.0, event.what) returns is_true { is_true }
    }
  } by {
    if not was.history.has(key) and now.history.row(key) is some(event) {
      entry_is_true(was, now, key.0, screen_ids, event.what)
    }
  }
}

proof fn entry_is_true(
  was: State,
  now: State,
  id: LanguageId,
  screen_ids: [ScreenId],
  what: Happening,
) {
  require has_shipped(was, now, screen_ids) and tells_of(was, id, screen_ids, what)
  claim if state.has_happened(was, now, id, what) returns is_true { is_true }
}

// ## What must never happen

// The board after shipping is never other than one that the forecast is claimed to be true of.
pub proof fn is_as_forecast(
  was: State,
  now: State,
  shown: Board,
  then: Board,
  screen_ids: [ScreenId],
) {
  require overview.is_as_saved(was, shown) and overview.is_as_saved(now, then)
  require has_shipped(was, now, screen_ids)

  claim forecast.is_after(shown, then, screen_ids)
}
