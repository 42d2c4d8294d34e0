// Who leads each language, which product managers decide.
import calls
import server/backend { Tx }
import ../share/board { LanguageId }
import ./access
import ./account
import ./history
import ./state { Event, State }

// Someone can be appointed as soon as they've been invited.
export mutation appoint(edit db: State, edit tx: Tx, language_id: LanguageId, user_id: Text) {
  // Nobody who has left is made a lead again.
  claim if succeeds { (old tx).members.get(user_id)?.disabled == false }

  access.check_may_plan(tx)
  _ = access.language(db, language_id)
  if tx.members.get(user_id)?.disabled != false {
    fail calls.invalid("That person is no longer on the team.")
  }

  if db.leads.has((language_id, user_id)) { return }
  db.leads.put((language_id, user_id), ())
  history.record(edit db, edit tx, language_id, :appointed(account.name_of(db, user_id)))
}

export mutation release(edit db: State, edit tx: Tx, language_id: LanguageId, user_id: Text) {
  access.check_may_plan(tx)
  if not db.leads.has((language_id, user_id)) { return }
  db.leads.remove((language_id, user_id))
  history.record(edit db, edit tx, language_id, :released(account.name_of(db, user_id)))
}

// For people who have left, so that the board doesn't show their languages as looked after.
pub fn release_from_all(edit db: State, edit tx: Tx, user_ids: [Text]) {
  claim if succeeds {
    every id in user_ids { leads_nothing(db, id) }
  }

  keys = db.leads.all().keys().filter(key => user_ids.has(key.1))
  for done, key in keys {
    invariant every it in keys[..done] { not db.leads.has(it) }
    invariant losses_are_recorded(old db, db, old tx)

    // Without this, the rules' proofs can't tell which rows are this change's.
    invariant db.leads.has_same_origin((old db).leads)
      and db.history.has_same_origin((old db).history)

    release(edit db, edit tx, key.0, key.1)
  }
}

pub spec fn leads_nothing(db: State, user_id: Str) -> Bool {
  every id: LanguageId {
    if db.languages.has(id) { not db.leads.has((id, Text(user_id))) }
  }
}

// Whether each lead that has gone has a new entry, and each new entry is for a lead that has gone.
spec fn losses_are_recorded(was: State, now: State, tx: Tx) -> Bool {
  every key: (LanguageId, Text) {
    (now.leads.has(key) == was.leads.has(key)
        or any id: Text { records_loss(was, now, tx, key.0, id, key.1) })
      and (identical(now.history.row(key), was.history.row(key))
        or any user_id: Text { records_loss(was, now, tx, key.0, key.1, user_id) })
  }
}

spec fn records_loss(
  was: State,
  now: State,
  tx: Tx,
  id: LanguageId,
  entry_id: Text,
  user_id: Text,
) -> Bool {
  entry = Event { user_id: tx.user_id, at: tx.now, what: :released(was.names.row(user_id) else "") }
  was.leads.has((id, user_id))
    and not now.leads.has((id, user_id))
    and not was.history.has((id, entry_id))
    and now.history.row((id, entry_id)) == entry
}
