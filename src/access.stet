// Who may do what. Everyone who is signed in was invited, and may see the whole board. Mutations
// ask here before they change it, and the page is sent the same answers.
import calls
import server/backend { Tx }
import ../share/board { JourneyId, LanguageId, ScreenId }
import ./roles { Role }
import ./state { Journey, Language, Screen, State }

// Whether someone of this rank may change the plan, which is the screens, their wording, the
// journeys, the languages and who leads them.
pub fn may_plan(rank: Int) -> Bool { rank >= Role.manager.rank() }

pub fn check_may_plan(tx: Tx) {
  if not may_plan(tx.role) {
    fail calls.forbidden("Only a product manager can change that.")
  }
}

pub fn is_admin(rank: Int) -> Bool { rank >= Role.admin.rank() }

pub fn check_may_clear(tx: Tx) {
  if not is_admin(tx.role) { fail calls.forbidden("Only an admin can clear the board.") }
}

// Whether this person may say what's ready or prepared in a language, and name its fallback. Rank
// plays no part.
pub fn may_lead(db: State, user_id: Str, language_id: LanguageId) -> Bool {
  db.leads.has((language_id, user_id))
}

pub fn check_may_lead(db: State, tx: Tx, language_id: LanguageId) {
  name = language(db, language_id).name
  if not may_lead(db, tx.user_id, language_id) {
    fail calls.forbidden("Only a lead for {name} can change that.")
  }
}

// A new name would pass a lead's work off as another language's, so a manager has to lead it too.
pub fn check_may_rename(db: State, tx: Tx, id: LanguageId) {
  if may_lead(db, tx.user_id, id) { return }
  name = language(db, id).name
  why: Text = if db.ready.count_under(id) > 0 {
    "{name} has screens ready"
  } else if db.prepared.count_under(id) > 0 {
    "{name} has new wording prepared"
  } else if db.fallbacks.get(id) is some(other_id) {
    "{name} falls back on {language(db, other_id).name}"
  } else if db.languages_falling_back_on(id).first() is some(other_id) {
    "{language(db, other_id).name} falls back on {name}"
  } else {
    return
  }

  fail calls.forbidden(
    "{why}, so only a product manager or admin who leads {name} can rename it. Ask one, or appoint yourself as a lead first."
  )
}

// This goes by the history, so marking every screen not ready doesn't get round it.
pub fn check_may_delete(db: State, tx: Tx, id: LanguageId) {
  if is_admin(tx.role) { return }
  if db.history.all().under(id).values().any(event => event.what.marks_ready()) {
    fail calls.forbidden(
      "Screens have been marked ready in {language(db, id).name}, and its history would go with it, so only an admin can delete it. Ask an admin."
    )
  }
}

// ## Rows that someone else may have just deleted

pub fn screen(db: State, id: ScreenId) -> Screen {
  db.screens.get(id) else fail calls.not_found("That screen has been deleted.")
}

pub fn journey(db: State, id: JourneyId) -> Journey {
  db.journeys.get(id) else fail calls.not_found("That journey has been deleted.")
}

pub fn language(db: State, id: LanguageId) -> Language {
  db.languages.get(id) else fail calls.not_found("That language has been deleted.")
}
