// Who changed a language's name, readiness, fallback or leads, who prepared, shipped or called off
// new wording there, and when.
import server/backend { Tx, User }
import ../share/board { LanguageId }
import ./account
import ./state { Event, State }

pub type Happening = state.Happening

pub data Entry { key id: Text, who: Text, at: Moment, what: Happening }

// `next` is what to pass as `cursor` for the older entries, if there are any.
pub data HistoryPage { entries: List<Entry>, next: Text? }

const page_size = 30

// The newest entries come first, and the first cursor is "".
export query page(_user: User, db: State, language_id: LanguageId, cursor: Text) -> HistoryPage {
  // Each entry is shown as it's saved, under its author's name.
  claim if succeeds {
    every entry in result.entries {
      db.history.row((language_id, entry.id)) is some(event)
        and entry.who == (db.names.row(event.user_id) else "")
        and entry.at == event.at
        and entry.what == event.what
    }
  }

  newest_first = db.history.all().under(language_id).reversed()
  found = newest_first.page(cursor, page_size, (key, event) => {
    Entry { id: key.1, who: account.name_of(db, event.user_id), at: event.at, what: event.what }
  })

  HistoryPage { entries: found.items, next: found.next }
}

pub fn record(edit db: State, edit tx: Tx, language_id: LanguageId, what: Happening) {
  db.history.insert((language_id, tx.new_id()), Event { user_id: tx.user_id, at: tx.now, what })
}
