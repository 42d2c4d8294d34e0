// New wording for a screen, which a product manager announces, and later ships or calls off.
import calls
import server/backend { Tx }
import ../share/board { ChangeId, Note, ScreenId }
import ./access
import ./names
import ./roles { Role }
import ./state { State }

export mutation announce(edit db: State, edit tx: Tx, screen_id: ScreenId, note: Note) {
  claim succeeds
    == ((old tx).role >= Role.manager.rank()
      and (old db).screens.has(screen_id)
      and not (old db).waiting.has(screen_id)
      and names.reading(note) != "")
  claim if succeeds { db.waiting.row(screen_id)?.note == note }

  // Nothing else changes, so shoppers see what they did, and no history grows.
  claim db.waiting.differs_only_at((old db).waiting, screen_id)
  claim identical(db, State { ..old db, waiting: db.waiting })

  access.check_may_plan(tx)
  screen = access.screen(db, screen_id)
  if db.waiting.has(screen_id) {
    fail calls.invalid(
      "“{screen.name}” already has a change waiting. Ship it or call it off first.",
      field: "screen_id",
    )
  }

  if names.reading(note) == "" {
    fail calls.invalid("Enter a note that can be seen.", field: "note")
  }

  db.waiting.insert(screen_id, state.Change { id: ChangeId(tx.new_id()), note })
}
