// The shopping app's screens, which product managers list.
import calls { Edit }
import server/backend { Tx }
import ../share/board { Area, LanguageId, Name, Screen, ScreenId }
import ../share/marks { WaitingWork }
import ../share/sighting { Sighting }
import ./access
import ./names
import ./overview
import ./reasons
import ./state { State }

pub data ScreenDetails { name: Name, area: Area = "" }

export mutation add(edit db: State, edit tx: Tx, details: ScreenDetails) -> ScreenId {
  access.check_may_plan(tx)
  id = ScreenId(tx.new_id())
  _ = save(edit db, id, details)
  id
}

export mutation update(
  edit db: State,
  edit tx: Tx,
  id: ScreenId,
  change: Edit<ScreenDetails>,
) -> ScreenDetails {
  access.check_may_plan(tx)
  saved = access.screen(db, id)
  save(edit db, id, change.over(ScreenDetails { name: saved.name, area: saved.area }))
}

// `waiting` is what the manager was told would go with it.
export mutation delete(
  edit db: State,
  edit tx: Tx,
  seen: Sighting<Screen>,
  waiting: WaitingWork? = none,
) {
  // No change or mark of new wording is lost that the manager wasn't asked about.
  claim if succeeds and (old db).screens.has(seen.value.id) {
    reasons.is_as_asked(old db, seen.value.id, waiting)
  }

  access.check_may_plan(tx)
  id = seen.value.id
  saved = db.screens.get(id) else return
  now = overview.shown_screen(id, saved)
  reasons.check_none(reasons.about_screen(now, seen) + reasons.about_waiting_work(db, now, waiting))
  if db.journeys_through(id).first() is some(journey) {
    fail calls.invalid(
      "“{saved.name}” is a step of “{journey.name}”. Take it out of that journey first."
    )
  }

  db.screens.remove(id)
  db.waiting.remove(id)
  db.wordings.remove(id)
  language_ids = db.languages.all().keys()
  for done, language_id in language_ids {
    invariant every it in language_ids[..done] {
      not (db.ready.has((it, id)) or db.prepared.has((it, id)) or db.out_of_date.has((it, id)))
    }

    invariant every key: (LanguageId, ScreenId) {
      key.1 == id
        or (db.ready.row(key) == (old db).ready.row(key)
          and db.prepared.row(key) == (old db).prepared.row(key)
          and db.out_of_date.row(key) == (old db).out_of_date.row(key))
    }

    db.ready.remove((language_id, id))
    db.prepared.remove((language_id, id))
    db.out_of_date.remove((language_id, id))
  }
}

// Returns the details as they were saved.
fn save(edit db: State, id: ScreenId, details: ScreenDetails) -> ScreenDetails {
  names.check_readable(details.name)
  if names.namesake(db.screens, id, details.name, it => it.name) is some(taken) {
    fail calls.invalid("There's already a screen called “{taken}”.", field: "name")
  }

  area = board.trimmed(details.area)
  db.screens.put(id, state.Screen { name: details.name, area })
  ScreenDetails { ..details, area }
}
