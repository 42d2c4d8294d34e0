// The one query that the board's screens draw from. The page works out the journeys' languages and
// the rankings itself, with the code in share/, so that it can also show what a change would do.
import server/backend { User }
import ../share/board {
  Board, Journey, JourneyId, Language, LanguageId, Screen, ScreenId, Teammate,
}
import ./account
import ./state { State }

export query get(_user: User, db: State) -> Board { whole_board(db) }

// Each list is in the order that its rows were added.
pub fn whole_board(db: State) -> Board {
  Board {
    screens: db.screens.all().map(row => shown_screen(row.key(), row.value())),
    journeys: db.journeys.all().map(row => shown_journey(row.key(), row.value())),
    languages: db.languages.all().map(row => shown_language(db, row.key(), row.value())),
  }
}

pub fn shown_screen(id: ScreenId, saved: state.Screen) -> Screen {
  Screen { id, name: saved.name, area: saved.area }
}

pub fn shown_journey(id: JourneyId, saved: state.Journey) -> Journey {
  Journey { id, name: saved.name, steps: saved.steps }
}

pub fn shown_language(db: State, id: LanguageId, saved: state.Language) -> Language {
  lead_ids = db.leads.all().under(id).keys().map(key => key.1)
  Language {
    id,
    name: saved.name,
    launch: saved.launch,
    leads: lead_ids.map(user_id => Teammate { id: user_id, name: account.name_of(db, user_id) }),
    ready: Set.of(db.ready.all().under(id).keys().map(key => key.1)),
    fallback: db.fallbacks.get(id),
  }
}
