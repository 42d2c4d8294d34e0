// The languages that the app is to launch in, which product managers list.
import calls { Edit, Seen }
import time
import server/backend { Tx }
import ../share/board { Language, LanguageId, Name }
import ./access
import ./history
import ./names
import ./overview
import ./state { State }

pub data LanguageDetails { name: Name, launch: time.Date? = none }

export mutation add(edit db: State, edit tx: Tx, details: LanguageDetails) -> LanguageId {
  claim if succeeds and (old db).has_distinct_languages() { db.has_distinct_languages() }

  access.check_may_plan(tx)
  id = LanguageId(tx.new_id())
  check_name(db, id, details.name)
  db.languages.insert(id, state.Language { name: details.name, launch: details.launch })
  id
}

export mutation update(
  edit db: State,
  edit tx: Tx,
  id: LanguageId,
  change: Edit<LanguageDetails>,
) -> LanguageDetails {
  access.check_may_plan(tx)
  saved = access.language(db, id)
  details = change.over(LanguageDetails { name: saved.name, launch: saved.launch })
  var renames = saved.renames
  if details.name != saved.name {
    access.check_may_rename(db, tx, id)
    check_name(db, id, details.name)
    history.record(edit db, edit tx, id, :renamed(saved.name, details.name))
    renames += 1
  }

  db.languages.put(id, state.Language { name: details.name, launch: details.launch, renames })
  details
}

export mutation delete(edit db: State, edit tx: Tx, seen: Seen<Language>) {
  access.check_may_plan(tx)
  id = seen.value.id
  saved = db.languages.get(id) else return
  seen.check_unchanged(overview.shown_language(db, id, saved))
  if db.languages_falling_back_on(id).first() is some(other_id) {
    other = access.language(db, other_id)
    fail calls.invalid(
      "{other.name} falls back on {saved.name}. Its lead has to name another fallback first."
    )
  }

  access.check_may_delete(db, tx, id)
  _ = db.leads.remove_range(:under(id))
  _ = db.ready.remove_range(:under(id))
  _ = db.prepared.remove_range(:under(id))
  _ = db.out_of_date.remove_range(:under(id))
  _ = db.history.remove_range(:under(id))
  db.fallbacks.remove(id)
  db.languages.remove(id)
}

fn check_name(db: State, id: LanguageId, name: Str) {
  if names.is_english(name) {
    fail calls.invalid("Every screen is already in English, so it needs no launch.", field: "name")
  }

  names.check_readable(name)
  if names.namesake(db.languages, id, name, it => it.name) is some(taken) {
    fail calls.invalid("{taken} is already on the board.", field: "name")
  }
}
