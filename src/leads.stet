// Who leads each language, which product managers decide.
import calls
import server/backend { Tx }
import ../share/board { LanguageId }
import ./access
import ./account
import ./history
import ./state { State }

// Someone can be appointed as soon as they've been invited.
export mutation appoint(edit db: State, edit tx: Tx, language_id: LanguageId, user_id: Text) {
  access.check_may_plan(tx)
  _ = access.language(db, language_id)
  if tx.members.get(user_id)?.disabled != false {
    fail calls.invalid("That person is no longer on the team.")
  }

  if db.leads.has((language_id, user_id)) { return }
  db.leads.put((language_id, user_id), ())
  history.record(edit db, edit tx, language_id, :appointed(account.name_of(db, user_id)))
}

export mutation release(edit db: State, edit tx: Tx, language_id: LanguageId, user_id: Text) {
  access.check_may_plan(tx)
  if not db.leads.has((language_id, user_id)) { return }
  db.leads.remove((language_id, user_id))
  history.record(edit db, edit tx, language_id, :released(account.name_of(db, user_id)))
}

// For someone who has left, so that the board doesn't show their languages as looked after.
pub fn release_from_all(edit db: State, edit tx: Tx, user_id: Str) {
  for language_id in db.languages.all().keys() { release(edit db, edit tx, language_id, user_id) }
}
