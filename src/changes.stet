// New wording for a screen, which a product manager announces, may move, and ships or calls off.
import calls { Seen }
import server/backend { Tx }
import ../share/board { ChangeId, LanguageId, Note, PlacedChange, ScreenId }
import ../share/sighting { ChangeSighting }
import ./access
import ./history
import ./names
import ./reasons
import ./roles { Role }
import ./shipping
import ./state { Event, State }

export mutation announce(edit db: State, edit tx: Tx, screen_id: ScreenId, note: Note) {
  claim succeeds
    == ((old tx).role >= Role.manager.rank()
      and (old db).screens.has(screen_id)
      and not (old db).waiting.has(screen_id)
      and names.reading(note) != "")
  claim if succeeds { db.waiting.row(screen_id)?.note == note }

  // Nothing else changes, so shoppers see what they did, and no history grows.
  claim db.waiting.differs_only_at((old db).waiting, screen_id)
  claim identical(db, State { ..old db, waiting: db.waiting })

  access.check_may_plan(tx)
  check_has_no_change(db, screen_id)
  if names.reading(note) == "" {
    fail calls.invalid("Enter a note that can be seen.", field: "note")
  }

  db.waiting.insert(screen_id, state.Change { id: ChangeId(tx.new_id()), note })
}

// Makes a waiting change the waiting change of `screen_id`.
export mutation move(edit db: State, edit tx: Tx, seen: PlacedChange, screen_id: ScreenId) {
  claim succeeds
    == ((old tx).role >= Role.manager.rank()
      and reasons.is_still_placed(old db, seen)
      and (old db).screens.has(screen_id)
      and not (old db).waiting.has(screen_id)
      and every id: LanguageId {
        not ((old db).languages.has(id) and (old db).prepared.has((id, seen.screen_id)))
      })

  // It keeps its note, and the id that gives it its place in the list.
  claim if succeeds {
    not db.waiting.has(seen.screen_id)
      and db.waiting.row(screen_id) is some(moved)
      and moved.id == seen.id
      and (old db).waiting.row(seen.screen_id)?.note == moved.note
      and moved.moves == seen.moves + 1
  }

  claim every id: ScreenId {
    id == seen.screen_id or id == screen_id or db.waiting.row(id) == (old db).waiting.row(id)
  }

  // Nothing else changes, so shoppers see what they did, every label stays, and no history grows.
  claim identical(db, State { ..old db, waiting: db.waiting })

  // No other change is ever lost by it.
  claim every id: ScreenId {
    if (old db).waiting.row(id) is some(other) and other.id != seen.id {
      db.waiting.row(id) == other
    }
  }

  // No lead's mark is parted from the wording that it was for, or passes for a mark of another.
  claim if (old db).has_no_strays() {
    every key: (LanguageId, ScreenId) {
      if db.prepared.has(key) { db.waiting.row(key.1) == (old db).waiting.row(key.1) }
    }
  }

  access.check_may_plan(tx)
  reasons.check_none(reasons.about_place(db, seen))
  change = db.waiting.get(seen.screen_id) else panic("it's still there")
  if screen_id == seen.screen_id {
    fail calls.invalid(
      "That change is already for “{access.screen(db, screen_id).name}”. Pick another screen.",
      field: "screen_id",
    )
  }

  check_has_no_change(db, screen_id)
  check_unprepared(db, seen.screen_id)
  db.waiting.remove(seen.screen_id)
  db.waiting.insert(screen_id, state.Change { ..change, moves: change.moves + 1 })
}

fn check_has_no_change(db: State, screen_id: ScreenId) {
  screen = access.screen(db, screen_id)
  if db.waiting.has(screen_id) {
    fail calls.invalid(
      "“{screen.name}” already has a change waiting. Ship it or call it off first.",
      field: "screen_id",
    )
  }
}

// A lead's mark is for this screen's wording, so a move can neither take it along nor discard it.
fn check_unprepared(db: State, screen_id: ScreenId) {
  prepared_in = db.languages_that_prepared(screen_id)
  if prepared_in.is_empty() { return }
  listed = prepared_in.map(id => Text(access.language(db, id).name)).join(" and ")
  fail calls.invalid(
    "That change has been prepared for “{access.screen(db, screen_id).name}” in {listed}, so it can't be moved. Ask a lead to untick it there, or call it off and announce it again."
  )
}

// This and `ship` take a `Seen`, or src/access.tests would spend minutes trying to make one up.
export mutation call_off(edit db: State, edit tx: Tx, seen: Seen<ChangeSighting>) {
  claim if succeeds {
    reasons.is_as_seen(old db, seen.value) and not db.waiting.has(seen.value.screen_id())
  }

  // Other changes keep their marks, and shoppers see what they did.
  claim db.waiting.differs_only_at((old db).waiting, seen.value.screen_id())
  claim every key: (LanguageId, ScreenId) {
    key.1 == seen.value.screen_id() or db.prepared.has(key) == (old db).prepared.has(key)
  }

  claim identical(db, State {
    ..old db,
    waiting: db.waiting,
    prepared: db.prepared,
    history: db.history,
  })

  access.check_may_plan(tx)
  reasons.check_none(reasons.about_change(db, seen.value, is_only_one: true))
  screen_id = seen.value.screen_id()
  name = access.screen(db, screen_id).name
  spec entry = Event { user_id: tx.user_id, at: tx.now, what: :called_off(name) }
  language_ids = db.languages.all().keys()
  for done, language_id in language_ids {
    invariant every id in language_ids[..done] { not db.prepared.has((id, screen_id)) }
    invariant discards_are_recorded(old db, db, screen_id, entry)
    invariant db.prepared.has_same_origin((old db).prepared)
      and db.history.has_same_origin((old db).history)

    if not db.prepared.has((language_id, screen_id)) { continue }
    db.prepared.remove((language_id, screen_id))
    history.record(edit db, edit tx, language_id, :called_off(name))
  }

  db.waiting.remove(screen_id)
}

// Whether the languages that have gained this entry are just those that have lost this mark.
spec fn discards_are_recorded(was: State, now: State, screen_id: ScreenId, entry: Event) -> Bool {
  (every key: (LanguageId, ScreenId) {
    has_entry = any id: Text {
      not was.history.has((key.0, id)) and now.history.row((key.0, id)) == entry
    }

    now.prepared.has(key) == was.prepared.has(key)
      or (key.1 == screen_id and not now.prepared.has(key) and has_entry)
  })
    and every key: (LanguageId, Text) {
      mark = (key.0, screen_id)
      is_new_entry = not was.history.has(key) and now.history.row(key) == entry
      identical(now.history.row(key), was.history.row(key))
        or (is_new_entry
          and was.languages.has(key.0)
          and was.prepared.has(mark)
          and not now.prepared.has(mark))
    }
}

export mutation ship(edit db: State, edit tx: Tx, seen: Seen<List<ChangeSighting>>) {
  claim if succeeds {
    every it in seen.value { reasons.is_as_seen(old db, it) }
  }

  claim if succeeds {
    shipping.has_shipped(old db, db, seen.value.map(it => it.screen_id()))
  }

  access.check_may_plan(tx)
  if seen.value.is_empty() { fail calls.invalid("Pick a change to ship.") }
  reasons.check_none(
    seen.value.flat_map(it => reasons.about_change(db, it, is_only_one: seen.value.size == 1))
  )
  screen_ids = Set.of(seen.value.map(it => it.screen_id())).keys()
  shipping.record(edit db, edit tx, screen_ids)
  shipping.carry_out(edit db, screen_ids)
  proof shipping.entries_are_true(old db, db, old tx, screen_ids)
}
