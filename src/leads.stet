// Who leads each language, which product managers decide.
import calls
import server/backend { Tx }
import ../share/board { LanguageId }
import ./access
import ./account
import ./history
import ./state { Event, State }

// Someone can be appointed as soon as they've been invited.
export mutation appoint(edit db: State, edit tx: Tx, language_id: LanguageId, user_id: Text) {
  // Nobody who has left is made a lead again.
  claim if succeeds { (old tx).members.get(user_id)?.disabled == false }

  access.check_may_plan(tx)
  _ = access.language(db, language_id)
  if tx.members.get(user_id)?.disabled != false {
    fail calls.invalid("That person is no longer on the team.")
  }

  if db.leads.has((language_id, user_id)) { return }
  db.leads.put((language_id, user_id), ())
  history.record(edit db, edit tx, language_id, :appointed(account.name_of(db, user_id)))
}

export mutation release(edit db: State, edit tx: Tx, language_id: LanguageId, user_id: Text) {
  access.check_may_plan(tx)
  if not db.leads.has((language_id, user_id)) { return }
  db.leads.remove((language_id, user_id))
  history.record(edit db, edit tx, language_id, :released(account.name_of(db, user_id)))
}

// For someone who has left, so that the board doesn't show their languages as looked after.
pub fn release_from_all(edit db: State, edit tx: Tx, user_id: Str) {
  claim if succeeds { leads_nothing(db, user_id) }

  spec entry = Event {
    user_id: tx.user_id,
    at: tx.now,
    what: :released(db.names.row(user_id) else ""),
  }

  language_ids = db.languages.all().keys()
  for done, language_id in language_ids {
    invariant every id in language_ids[..done] { not db.leads.has((id, Text(user_id))) }
    invariant losses_are_recorded(old db, db, user_id, entry)

    // Without this, the rules' proofs can't tell which rows are this change's.
    invariant db.leads.has_same_origin((old db).leads)
      and db.history.has_same_origin((old db).history)

    release(edit db, edit tx, language_id, user_id)
  }
}

pub spec fn leads_nothing(db: State, user_id: Str) -> Bool {
  every id: LanguageId {
    if db.languages.has(id) { not db.leads.has((id, Text(user_id))) }
  }
}

// Whether the languages that have gained this entry are just those that have lost this lead.
spec fn losses_are_recorded(was: State, now: State, user_id: Str, entry: Event) -> Bool {
  every key: (LanguageId, Text) {
    lead = (key.0, Text(user_id))
    has_entry = any id: Text {
      not was.history.has((key.0, id)) and now.history.row((key.0, id)) == entry
    }

    is_new_entry = not was.history.has(key) and now.history.row(key) == entry
    (now.leads.has(key) == was.leads.has(key)
        or (key == lead and not now.leads.has(key) and has_entry))
      and (identical(now.history.row(key), was.history.row(key))
        or (is_new_entry and was.leads.has(lead) and not now.leads.has(lead)))
  }
}
