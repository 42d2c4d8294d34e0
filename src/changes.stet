// New wording for a screen, which a product manager announces, and later ships or calls off.
import calls { Seen }
import server/backend { Tx }
import ../share/board { ChangeId, LanguageId, Note, ScreenId }
import ../share/shipping { Marks }
import ./access
import ./history
import ./names
import ./roles { Role }
import ./state { State, Wording }

export mutation announce(edit db: State, edit tx: Tx, screen_id: ScreenId, note: Note) {
  claim succeeds
    == ((old tx).role >= Role.manager.rank()
      and (old db).screens.has(screen_id)
      and not (old db).waiting.has(screen_id)
      and names.reading(note) != "")
  claim if succeeds { db.waiting.row(screen_id)?.note == note }

  // Nothing else changes, so shoppers see what they did, and no history grows.
  claim db.waiting.differs_only_at((old db).waiting, screen_id)
  claim identical(db, State { ..old db, waiting: db.waiting })

  access.check_may_plan(tx)
  screen = access.screen(db, screen_id)
  if db.waiting.has(screen_id) {
    fail calls.invalid(
      "“{screen.name}” already has a change waiting. Ship it or call it off first.",
      field: "screen_id",
    )
  }

  if names.reading(note) == "" {
    fail calls.invalid("Enter a note that can be seen.", field: "note")
  }

  db.waiting.insert(screen_id, state.Change { id: ChangeId(tx.new_id()), note })
}

export mutation call_off(edit db: State, edit tx: Tx, seen: Seen<Marks>) {
  claim if succeeds {
    is_as_seen(old db, seen.value) and not db.waiting.has(seen.value.screen_id)
  }

  // Other changes keep their marks, and shoppers see what they did.
  claim db.waiting.differs_only_at((old db).waiting, seen.value.screen_id)
  claim every key: (LanguageId, ScreenId) {
    key.1 == seen.value.screen_id or db.prepared.has(key) == (old db).prepared.has(key)
  }

  claim identical(db, State {
    ..old db,
    waiting: db.waiting,
    prepared: db.prepared,
    history: db.history,
  })

  access.check_may_plan(tx)
  check_as_seen(db, seen.value)
  screen_id = seen.value.screen_id
  name = access.screen(db, screen_id).name
  for language_id in db.languages.all().keys() {
    if not db.prepared.has((language_id, screen_id)) { continue }
    db.prepared.remove((language_id, screen_id))
    history.record(edit db, edit tx, language_id, :called_off(name))
  }

  db.waiting.remove(screen_id)
}

export mutation ship(edit db: State, edit tx: Tx, seen: Seen<List<Marks>>) {
  access.check_may_plan(tx)
  if seen.value.is_empty() { fail calls.invalid("Pick a change to ship.") }
  for marks in seen.value { check_as_seen(db, marks) }

  screen_ids = Set.of(seen.value.map(marks => marks.screen_id)).keys()
  for language_id in db.languages.all().keys() {
    ship_in(edit db, edit tx, language_id, screen_ids)
  }

  for id in screen_ids {
    change = db.waiting.get(id) else panic("each was seen to be waiting")
    db.wordings.put(id, Wording { version: db.version_of(id) + 1, note: change.note })
    db.waiting.remove(id)
  }
}

// Puts one language's marks of the new wording in place of its marks of the old.
fn ship_in(edit db: State, edit tx: Tx, language_id: LanguageId, screen_ids: [ScreenId]) {
  prepared = screen_ids.filter(id => db.prepared.has((language_id, id)))
  at_risk = screen_ids.filter(
    id => db.ready.has((language_id, id)) and not db.prepared.has((language_id, id))
  )
  if prepared.is_empty() and at_risk.is_empty() { return }

  for id in prepared {
    db.prepared.remove((language_id, id))
    db.ready.put((language_id, id), ())
    db.out_of_date.remove((language_id, id))
  }

  for id in at_risk {
    db.ready.remove((language_id, id))
    db.out_of_date.put((language_id, id), ())
  }

  history.record(
    edit db,
    edit tx,
    language_id,
    :shipped(names_of(db, prepared), names_of(db, at_risk)),
  )
}

fn names_of(db: State, screen_ids: [ScreenId]) -> List<Text> {
  screen_ids.map(id => Text(access.screen(db, id).name))
}

// ## What the manager saw

// Whether that very change is waiting, and each language has just the marks that were seen.
spec fn is_as_seen(db: State, seen: Marks) -> Bool {
  db.waiting.row(seen.screen_id)?.id == seen.change_id and every id: LanguageId {
    seen.ready_in.has(id) == (db.languages.has(id) and db.ready.has((id, seen.screen_id)))
      and seen.prepared_in.has(id)
        == (db.languages.has(id) and db.prepared.has((id, seen.screen_id)))
  }
}

fn check_as_seen(db: State, seen: Marks) {
  claim if succeeds { db.screens.has(seen.screen_id) and is_as_seen(db, seen) }

  access.check_waiting(db, seen.screen_id, seen.change_id)
  language_ids = db.languages.all().keys()
  ready_in = language_ids.filter(id => db.ready.has((id, seen.screen_id)))
  prepared_in = language_ids.filter(id => db.prepared.has((id, seen.screen_id)))
  if seen.ready_in == ready_in and seen.prepared_in == prepared_in { return }
  fail calls.invalid(
    "The marks for “{access.screen(db, seen.screen_id).name}” have changed since you saw them. Nothing was saved."
  )
}
