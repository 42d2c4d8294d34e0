// The common paths through the app, which product managers list.
import calls { Edit, Seen }
import server/backend { Tx }
import ../share/board { Journey, JourneyId, Name, Steps }
import ./access
import ./names
import ./overview
import ./state { State }

pub data JourneyDetails { name: Name, steps: Steps }

export mutation add(edit db: State, edit tx: Tx, details: JourneyDetails) -> JourneyId {
  access.check_may_plan(tx)
  id = JourneyId(tx.new_id())
  save(edit db, id, details)
  id
}

export mutation update(
  edit db: State,
  edit tx: Tx,
  id: JourneyId,
  change: Edit<JourneyDetails>,
) -> JourneyDetails {
  access.check_may_plan(tx)
  saved = access.journey(db, id)
  details = change.over(JourneyDetails { name: saved.name, steps: saved.steps })
  save(edit db, id, details)
  details
}

export mutation delete(edit db: State, edit tx: Tx, seen: Seen<Journey>) {
  access.check_may_plan(tx)
  id = seen.value.id
  saved = db.journeys.get(id) else return
  seen.check_unchanged(overview.shown_journey(id, saved))
  db.journeys.remove(id)
}

fn save(edit db: State, id: JourneyId, details: JourneyDetails) {
  names.check_readable(details.name)
  if names.namesake(db.journeys, id, details.name, it => it.name) is some(taken) {
    fail calls.invalid("There's already a journey called “{taken}”.", field: "name")
  }

  if not details.steps.all(step => db.screens.has(step)) {
    fail calls.invalid("One of those screens has been deleted. Remove its step, and save again.")
  }

  db.journeys.put(id, state.Journey { name: details.name, steps: details.steps })
}
