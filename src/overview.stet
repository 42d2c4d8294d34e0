// The one query that the board's pages draw from. A page works out the journeys' languages and
// the rankings itself, with the code in share/, so that it can also show what a change would do.
import server/backend { User }
import server/store
import ../share/board {
  Board, Change, Journey, JourneyId, Language, LanguageId, Screen, ScreenId, Teammate, Wording,
}
import ./account
import ./state { State }

export query get(_user: User, db: State) -> Board {
  claim succeeds and is_as_saved(db, result)
  claim if succeeds and db.is_valid() { result.hangs_together() }

  whole_board(db)
}

// Whether the board has each saved screen, journey, language and change once, as it's saved, and
// no other.
pub spec fn is_as_saved(db: State, board: Board) -> Bool {
  (screens, journeys, languages) =
    (db.screens.entries(), db.journeys.entries(), db.languages.entries())
  board.screens == screens.map(((id, it)) => Screen { id, name: it.name, area: it.area })
    and board.journeys == journeys.map(((id, it)) => Journey { id, name: it.name, steps: it.steps })
    and lists_waiting(db, board.waiting)
    and board.wordings == db.wordings.entries()
      .map(((screen_id, it)) => Wording { screen_id, version: it.version, note: it.note })
    and board.languages.size == languages.size
    and every i, language in board.languages {
      language.id == languages[i].0 and is_language_as_saved(db, language, languages[i].1)
    }
}

// Whether these are just the waiting changes, oldest first.
spec fn lists_waiting(db: State, listed: [Change]) -> Bool {
  is_permutation(listed, db.waiting.entries()
      .map(((screen_id, it)) => Change { id: it.id, screen_id, note: it.note, moves: it.moves }))
    and every i in 1..listed.size { Text(listed[i - 1].id) <= Text(listed[i].id) }
}

// Whether a language has its own details, readiness, fallback and leads, and not another's.
spec fn is_language_as_saved(db: State, language: Language, saved: state.Language) -> Bool {
  id = language.id
  language.name == saved.name
    and language.renames == saved.renames
    and language.launch == saved.launch
    and language.fallback == db.fallbacks.row(id)
    and (every screen: ScreenId { language.ready.has(screen) == db.ready.has((id, screen)) })
    and (every screen: ScreenId {
      language.prepared.has(screen) == db.prepared.has((id, screen))
    })
    and (every screen: ScreenId {
      language.out_of_date.has(screen) == db.out_of_date.has((id, screen))
    })
    and (every user_id: Text {
      db.leads.has((id, user_id)) == language.leads.any(lead => lead.id == user_id)
    })
    and every lead in language.leads { lead.name == (db.names.row(lead.id) else "") }
}

// Each list is in the order that its rows were added.
pub fn whole_board(db: State) -> Board {
  claim is_as_saved(db, result)

  Board {
    screens: db.screens.all().to_list().map(((id, saved)) => shown_screen(id, saved)),
    journeys: db.journeys.all().to_list().map(((id, saved)) => shown_journey(id, saved)),
    languages: db.languages.all().to_list().map(((id, saved)) => shown_language(db, id, saved)),
    waiting: shown_changes(db),
    wordings: db.wordings.all().to_list().map(((id, saved)) => shown_wording(id, saved)),
  }
}

fn shown_wording(screen_id: ScreenId, saved: state.Wording) -> Wording {
  Wording { screen_id, version: saved.version, note: saved.note }
}

fn shown_changes(db: State) -> List<Change> {
  claim lists_waiting(db, result)

  db.waiting.all()
    .to_list()
    .map(((screen_id, it)) => Change { id: it.id, screen_id, note: it.note, moves: it.moves })
    .sorted_by(change => Text(change.id))
}

pub fn shown_screen(id: ScreenId, saved: state.Screen) -> Screen {
  Screen { id, name: saved.name, area: saved.area }
}

pub fn shown_journey(id: JourneyId, saved: state.Journey) -> Journey {
  Journey { id, name: saved.name, steps: saved.steps }
}

pub fn shown_language(db: State, id: LanguageId, saved: state.Language) -> Language {
  claim result.id == id and is_language_as_saved(db, result, saved)

  lead_ids = db.leads.all().under(id).keys().map(key => key.1)
  Language {
    id,
    name: saved.name,
    renames: saved.renames,
    launch: saved.launch,
    leads: lead_ids.map(user_id => Teammate { id: user_id, name: account.name_of(db, user_id) }),
    ready: screens_under(db.ready, id),
    prepared: screens_under(db.prepared, id),
    out_of_date: screens_under(db.out_of_date, id),
    fallback: db.fallbacks.get(id),
  }
}

fn screens_under(marks: store.Table<(LanguageId, ScreenId), ()>, id: LanguageId) -> Set<ScreenId> {
  claim every screen: ScreenId { result.has(screen) == marks.has((id, screen)) }

  Set.of(marks.all().under(id).keys().map(key => key.1))
}
