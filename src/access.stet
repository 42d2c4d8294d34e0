// Who may do what. Everyone who is signed in was invited, and may see the whole board. Mutations
// ask here before they change it, and the page is sent the same answers.
import calls
import server/backend { Tx }
import ../share/board { JourneyId, LanguageId, ScreenId }
import ./roles { Role }
import ./state { Journey, Language, Screen, State }

// Whether someone of this rank may change the plan, which is the screens, the journeys, the
// languages and who leads them.
pub fn may_plan(rank: Int) -> Bool { rank >= Role.manager.rank() }

pub fn check_may_plan(tx: Tx) {
  if not may_plan(tx.role) {
    fail calls.forbidden("Only a product manager can change that.")
  }
}

pub fn is_admin(rank: Int) -> Bool { rank >= Role.admin.rank() }

pub fn check_may_clear(tx: Tx) {
  if not is_admin(tx.role) { fail calls.forbidden("Only an admin can clear the board.") }
}

// Whether this person may say what's ready in a language, and name its fallback. Rank plays no
// part.
pub fn may_lead(db: State, user_id: Str, language_id: LanguageId) -> Bool {
  db.leads.has((language_id, user_id))
}

pub fn check_may_lead(db: State, tx: Tx, language_id: LanguageId) {
  name = language(db, language_id).name
  if not may_lead(db, tx.user_id, language_id) {
    fail calls.forbidden("Only a lead for {name} can change that.")
  }
}

// ## Rows that someone else may have just deleted

pub fn screen(db: State, id: ScreenId) -> Screen {
  db.screens.get(id) else fail calls.not_found("That screen has been deleted.")
}

pub fn journey(db: State, id: JourneyId) -> Journey {
  db.journeys.get(id) else fail calls.not_found("That journey has been deleted.")
}

pub fn language(db: State, id: LanguageId) -> Language {
  db.languages.get(id) else fail calls.not_found("That language has been deleted.")
}
