// The rules that a language's history tells the whole truth, and nothing else.
part of state

fn keep_history_rules(before: State, after: State, edit tx: saved_state.Tx) {
  State { names, history, .. } = after
  is_admin = tx.role >= Role.admin.rank()

  is_honest = history_is_honest(before, after, tx.user_id)
  kept_history =
    tx.keeps_rule("nobody can rewrite history, or add to it as someone else", is_honest)
  proved require kept_history

  // An entry only has its author's id, and is shown under the name that's saved for that.
  spares_authors = names.all_changes(before.names, (id, _, _) => not before.has_entries_by(id))
  kept_authors = tx.keeps_rule("an entry's author keeps their name", spares_authors)
  proved require kept_authors

  spares_marks = history.all_old_rows(before.history, event => not event.what.marks_ready())
  kept_record = tx.keeps_rule(
    "only an admin can delete the record of a screen marked ready",
    is_admin or spares_marks,
  )
  proved require kept_record

  kept_complete = tx.keeps_rule("the history has every change", history_is_complete(before, after))
  proved require kept_complete

  is_true = history_is_true(before, after, tx.now)
  kept_true = tx.keeps_rule("the history only has what happened", is_true)
  proved require kept_true
}

// Whether each entry is left as it was until its language goes, and each new one is this user's.
pub fn history_is_honest(before: State, after: State, user_id: Str) -> Bool {
  after.history.all_changes(before.history, (key, old_event, new_event) => {
    match new_event {
      some(event) => old_event is none and event.user_id == user_id
      none => not after.languages.has(key.0)
    }
  })
}

// Whether each change to a language's name, readiness, prepared wording, fallback or leads comes
// with an entry that says so, including those made by shipping or calling off new wording. What
// goes with a deleted language or screen needs none.
pub fn history_is_complete(before: State, after: State) -> Bool {
  State { screens, languages, leads, ready, prepared, fallbacks, .. } = after
  has_marks = ready.all_changes(before.ready, (key, _, mark) => {
    if is_shipped(before, after, key.1) { return true }
    screen = screens.get(key.1) else return true
    not languages.has(key.0) or adds_entry(before, after, key.0, what => match what {
      :marked_ready(names) => mark is not none and names.has(screen.name)
      :marked_not_ready(names) => mark is none and names.has(screen.name)
      else => false
    })
  })

  has_prepared = prepared.all_changes(before.prepared, (key, _, mark) => {
    if is_shipped(before, after, key.1) { return true }
    screen = screens.get(key.1) else return true
    not languages.has(key.0) or adds_entry(before, after, key.0, what => match what {
      :prepared(name) => mark is not none and name == screen.name
      :unprepared(name) => mark is none and name == screen.name and after.waiting.has(key.1)
      :called_off(name) => mark is none and name == screen.name and not after.waiting.has(key.1)
      else => false
    })
  })

  // One entry covers all that shipped. `history_is_true` sees that it leaves no screen out.
  has_shipping = languages.all().keys().all(id => {
    had_marks = any_change(before.wordings, after.wordings, (screen_id, _) => {
      key = (id, screen_id)
      is_shipped(before, after, screen_id) and (before.ready.has(key) or before.prepared.has(key))
    })

    not had_marks or adds_entry(before, after, id, what => what is :shipped(..))
  })

  has_fallbacks = fallbacks.all_changes(before.fallbacks, (id, _, _) => {
    not languages.has(id)
      or adds_entry(
        before,
        after,
        id,
        what => what is :chose_fallback(name) and after.falls_back_on(id, name),
      )
  })

  has_leads = leads.all_changes(before.leads, (key, _, lead) => {
    not languages.has(key.0) or adds_entry(before, after, key.0, what => match what {
      :appointed(name) => lead is not none and after.is_called(key.1, name)
      :released(name) => lead is none and before.is_called(key.1, name)
      else => false
    })
  })

  has_renames = languages.all_changes(before.languages, (id, _, _) => {
    not is_renamed(before, after, id) or adds_entry(before, after, id, what => {
      what is :renamed(from, to) and was_renamed(before, after, id, from, to)
    })
  })

  has_marks and has_prepared and has_shipping and has_fallbacks and has_leads and has_renames
}

fn adds_entry(before: State, after: State, id: LanguageId, fits: fn(Happening) -> Bool) -> Bool {
  any_change(before.history, after.history, (key, event) => {
    key.0 == id and event is some(it) and fits(it.what)
  })
}

// Whether some row that was added, edited or removed fits. It's passed as it is now, which is none
// if it was removed. A table only has `all_changes`, so "one fits" is "not all fail to".
fn any_change<K: store.SavedKey + Equal, V: Equal + Copy + Owned>(
  before: store.Table<K, V>,
  after: store.Table<K, V>,
  fits: fn(K, V?) -> Bool,
) -> Bool {
  not after.all_changes(before, (key, _, row) => not fits(key, row))
}

// Whether each new entry has this change's time, and tells of something that it did.
pub fn history_is_true(before: State, after: State, now: Moment) -> Bool {
  after.history.all_changes(before.history, (key, _, row) => {
    event = row else return true
    event.at == now and has_happened(before, after, key.0, event.what)
  })
}

// Whether this change really did all that an entry says.
pub fn has_happened(before: State, after: State, id: LanguageId, what: Happening) -> Bool {
  match what {
    :marked_ready(names) => were_marked(before, after, id, names, true)
    :marked_not_ready(names) => were_marked(before, after, id, names, false)
    :chose_fallback(name) =>
      after.falls_back_on(id, name) and after.fallbacks.get(id) != before.fallbacks.get(id)
    :appointed(name) => any_change(before.leads, after.leads, (key, lead) => {
      key.0 == id and lead is not none and after.is_called(key.1, name)
    })
    :released(name) => any_change(before.leads, after.leads, (key, lead) => {
      key.0 == id and lead is none and before.is_called(key.1, name)
    })
    :renamed(from, to) => was_renamed(before, after, id, from, to)
    :prepared(name) => any_change(before.prepared, after.prepared, (key, mark) => {
      key.0 == id and mark is not none and after.screens.get(key.1)?.name == name
    })
    :unprepared(name) => lost_prepared(before, after, id, name, it => after.waiting.has(it))
    :called_off(name) => lost_prepared(before, after, id, name, it => {
      not after.waiting.has(it) and not is_shipped(before, after, it)
    })
    :shipped(ready, out_of_date) => not (ready.is_empty() and out_of_date.is_empty())
      and were_shipped(before, after, id, ready, true)
      and were_shipped(before, after, id, out_of_date, false)
  }
}

// Whether the screen of this name, which has to fit, lost its mark of new wording in this language.
fn lost_prepared(
  before: State,
  after: State,
  id: LanguageId,
  name: Str,
  fits: fn(ScreenId) -> Bool,
) -> Bool {
  any_change(before.prepared, after.prepared, (key, mark) => {
    key.0 == id and mark is none and after.screens.get(key.1)?.name == name and fits(key.1)
  })
}

// Whether these are the names of just the screens that shipped as ready, or else as out of date.
fn were_shipped(
  before: State,
  after: State,
  id: LanguageId,
  names: [Text],
  is_ready: Bool,
) -> Bool {
  claim result
    == ((every name in names {
      any it: ScreenId {
        after.screens.row(it)?.name == name and ships_as(before, after, (id, it), is_ready)
      }
    })
      and every it: ScreenId {
        if after.screens.row(it) is some(screen) and ships_as(before, after, (id, it), is_ready) {
          names.has(screen.name)
        }
      })

  shipped =
    after.screens.all().to_list().filter(((it, _)) => ships_as(before, after, (id, it), is_ready))
  names.all(name => shipped.any(((_, screen)) => screen.name == name))
    and shipped.all(((_, screen)) => names.has(screen.name))
}

fn ships_as(before: State, after: State, key: (LanguageId, ScreenId), is_ready: Bool) -> Bool {
  is_shipped(before, after, key.1)
    and before.prepared.has(key) == is_ready
    and (is_ready or before.ready.has(key))
}

fn was_renamed(before: State, after: State, id: LanguageId, from: Str, to: Str) -> Bool {
  from != to and before.languages.get(id)?.name == from and after.languages.get(id)?.name == to
}

fn were_marked(before: State, after: State, id: LanguageId, names: [Text], is_ready: Bool) -> Bool {
  not names.is_empty() and names.all(name => {
    (screen_id, screen) =
      after.screens.find(it => it.name, unicode.name_key(name)) else return false
    screen.name == name
      and after.ready.has((id, screen_id)) == is_ready
      and before.ready.has((id, screen_id)) != is_ready
  })
}

fn State.falls_back_on(self, id: LanguageId, name: Str) -> Bool {
  other = @fallbacks.get(id) else return name == "English"
  @languages.get(other)?.name == name
}

fn State.is_called(self, user_id: Str, name: Str) -> Bool { (@names.get(user_id) else "") == name }
