// The rules about saved data. They run after every change, and nothing is saved if one is broken.
// Each `proved require` also has `stet prove` show that no mutation breaks that rule, including any
// that's added later.
part of state

pub State is saved_state.Stored {
  keeps_members = true
  keeps_jobs = true
  staff_role = Role.manager.rank()  // The lowest rank for an export that takes `Staff`.

  // Who may change what.
  fn rules(before: State, after: State, edit tx: saved_state.Tx) {
    // A new table won't compile until it's listed here.
    State {
      names,
      senders,
      screens,
      journeys,
      languages,
      leads,
      waiting,
      wordings,
      ready,
      prepared,
      fallbacks,
      out_of_date,
      history,
    } = after

    is_manager = tx.role >= Role.manager.rank()
    is_admin = tx.role >= Role.admin.rank()

    only_own_name = names.all_changes(before.names, (user_id, _, _) => user_id == tx.user_id)
    tx.guard_rule("only a manager can set someone else's name", only_own_name or is_manager)

    // This looks at every row, since a rule isn't told whose account has changed.
    senders_may_send = senders.all().to_list().all(((id, sent_by)) => {
      if tx.members.get(id)?.invited != true { return true }
      tx.members.get(sent_by.user_id) is some(it) and not it.disabled and it.role >= sent_by.rank
    })

    tx.guard_rule("an invitation doesn't outlive its sender's right to send it", senders_may_send)

    // An admin who is added at startup names themselves, and may be the only way back in.
    no_new_namesake = names.all_changes(before.names, (user_id, old_name, new_name) => {
      name = new_name else return true
      (is_admin and user_id == tx.user_id and old_name is none)
        or (old_name is some(was) and reading(was) == reading(name))
        or names.all().to_list().all(((id, it)) => id == user_id or reading(it) != reading(name))
    })

    kept_apart = tx.keeps_rule("nobody is given someone else's name", no_new_namesake)
    proved require kept_apart

    same_plan = screens.all_changes(before.screens, (_, _, _) => false)
      and journeys.all_changes(before.journeys, (_, _, _) => false)
      and languages.all_changes(before.languages, (_, _, _) => false)
      and leads.all_changes(before.leads, (_, _, _) => false)
    kept_plan = tx.keeps_rule("only a manager can change the plan", is_manager or same_plan)
    proved require kept_plan

    same_changes = waiting.all_changes(before.waiting, (_, _, _) => false)
      and wordings.all_changes(before.wordings, (_, _, _) => false)
    kept_changes = tx.keeps_rule(
      "only a manager can announce, move, ship or call off a change",
      is_manager or same_changes,
    )
    proved require kept_changes

    // These two aren't invariants, since an earlier release may have saved names that break them.
    are_clear = names_are_clear(before, after)
    kept_names = tx.keeps_rule("a new name can be read, and not mistaken for another", are_clear)
    proved require kept_names

    none_reads_english = languages.all_new_values(
      before.languages,
      it => it.name,
      name => reading(name) != reading("English"),
    )
    kept_foreign = tx.keeps_rule("English isn't one of the languages", none_reads_english)
    proved require kept_foreign

    // A lead's work also goes when a manager deletes its language or its screen. Shipping only
    // puts their mark of the new wording in place of their mark of the old.
    leads_mark = ready.all_changes(before.ready, (key, _, mark) => {
      (language_id, screen_id) = key
      leads_throughout(before, after, language_id, tx.user_id)
        or (mark is none and not (languages.has(language_id) and screens.has(screen_id)))
        or (is_shipped(before, after, screen_id) and (mark is not none) == before.prepared.has(key))
    })

    kept_marks = tx.keeps_rule("only its leads can change what's ready in a language", leads_mark)
    proved require kept_marks

    leads_prepare = prepared.all_changes(before.prepared, (key, _, mark) => {
      (language_id, screen_id) = key
      leads_throughout(before, after, language_id, tx.user_id)
        or (mark is none and not (languages.has(language_id) and waiting.has(screen_id)))
    })

    kept_prepared = tx.keeps_rule("only its leads can prepare wording in a language", leads_prepare)
    proved require kept_prepared

    // Otherwise they'd pass for marks of the screen's next change.
    takes_marks = waiting.all_changes(before.waiting, (id, was, _) => {
      was is none or languages.all().keys().all(language_id => not prepared.has((language_id, id)))
    })

    kept_fresh = tx.keeps_rule("a change's marks go when it stops waiting", takes_marks)
    proved require kept_fresh

    // So no tick outlasts the wording that it was for.
    ships_as_prepared = wordings.all_changes(before.wordings, (id, _, row) => {
      wording = row else return not screens.has(id)
      before.waiting.get(id)?.note == wording.note
        and not waiting.has(id)
        and wording.version > before.version_of(id)
        and languages.all().keys().all(it => ready.has((it, id)) == before.prepared.has((it, id)))
    })

    kept_wording =
      tx.keeps_rule("new wording is ready just where it was prepared", ships_as_prepared)
    proved require kept_wording

    labels_are_true = out_of_date.all_changes(before.out_of_date, (key, _, label) => {
      if label is none {
        ready.has(key) or not (languages.has(key.0) and screens.has(key.1))
      } else {
        is_shipped(before, after, key.1) and before.ready.has(key) and not ready.has(key)
      }
    })

    labels_follow_marks = ready.all_changes(before.ready, (key, _, mark) => {
      if mark is none {
        out_of_date.has(key) or not (is_shipped(before, after, key.1) and languages.has(key.0))
      } else {
        not out_of_date.has(key)
      }
    })

    kept_labels = tx.keeps_rule(
      "a screen is out of date from when shipping takes it away until it's next ready",
      labels_are_true and labels_follow_marks,
    )
    proved require kept_labels

    leads_choose = fallbacks.all_changes(before.fallbacks, (language_id, _, fallback) => {
      leads_throughout(before, after, language_id, tx.user_id)
        or (fallback is none and not languages.has(language_id))
    })

    kept_choices = tx.keeps_rule("only its leads can change a language's fallback", leads_choose)
    proved require kept_choices

    leads_rename = languages.all_changes(before.languages, (id, _, _) => {
      not (is_renamed(before, after, id) and before.has_work_under(id))
        or leads_throughout(before, after, id, tx.user_id)
    })

    kept_work = tx.keeps_rule("only its leads can rename a language that's in use", leads_rename)
    proved require kept_work

    is_honest = history_is_honest(before, after, tx.user_id)
    kept_history =
      tx.keeps_rule("nobody can rewrite history, or add to it as someone else", is_honest)
    proved require kept_history

    // An entry only has its author's id, and is shown under the name that's saved for that.
    spares_authors = names.all_changes(before.names, (id, _, _) => not before.has_entries_by(id))
    kept_authors = tx.keeps_rule("an entry's author keeps their name", spares_authors)
    proved require kept_authors

    spares_marks = history.all_old_rows(before.history, event => not event.what.marks_ready())
    kept_record = tx.keeps_rule(
      "only an admin can delete the record of a screen marked ready",
      is_admin or spares_marks,
    )
    proved require kept_record

    kept_complete =
      tx.keeps_rule("the history has every change", history_is_complete(before, after))
    proved require kept_complete

    is_true = history_is_true(before, after, tx.now)
    kept_true = tx.keeps_rule("the history only has what happened", is_true)
    proved require kept_true

    // These are the parts of `is_valid`. They're proved without the help of the guards below, so no
    // mutation even tries to break one.
    if not tx.skips_proof {
      proved require if before.has_real_steps() { after.has_real_steps() }
      proved require if before.is_valid() { after.has_real_fallbacks() }
      proved require if before.is_valid() { after.has_distinct_languages() }
      proved require if before.is_valid() { after.has_no_strays() }
    }
  }

  // How the rows agree with one another. A new release also tests these on all the rows.
  fn invariants(before: State, after: State, edit checks: saved_state.Checks) {
    checks.guard_rule("every step of a journey is a screen", steps_are_screens(before, after))
    checks.guard_rule(
      "a fallback is another language on the board",
      fallbacks_are_languages(before, after),
    )
    checks.guard_rule(
      "nothing is left behind by a deleted language or screen",
      new_rows_belong(before, after) and deletions_are_whole(before, after),
    )

    kept_english =
      checks.keeps_rule("English isn't one of the languages", none_is_english(before, after))
    proved require kept_english
  }
}

// A lead has to have been appointed by an earlier change. The exception is for the sample, which
// fills a board that has no languages, and so no lead's work to overrule.
fn leads_throughout(before: State, after: State, language_id: LanguageId, user_id: Str) -> Bool {
  key = (language_id, Text(user_id))
  after.leads.has(key) and (before.leads.has(key) or before.languages.size() == 0)
}

fn is_shipped(before: State, after: State, id: ScreenId) -> Bool {
  after.wordings.has(id) and after.version_of(id) != before.version_of(id)
}

fn is_renamed(before: State, after: State, id: LanguageId) -> Bool {
  before.languages.get(id) is some(was)
    and after.languages.get(id) is some(now)
    and was.name != now.name
}

// Whether some lead's marks or choice of fallback are shown under this language's name.
fn State.has_work_under(self, id: LanguageId) -> Bool {
  @ready.count_under(id) > 0
    or @prepared.count_under(id) > 0
    or @fallbacks.has(id)
    or not @languages_falling_back_on(id).is_empty()
}

pub fn names_are_clear(before: State, after: State) -> Bool {
  new_names_are_clear(before.screens, after.screens, it => it.name)
    and new_names_are_clear(before.journeys, after.journeys, it => it.name)
    and new_names_are_clear(before.languages, after.languages, it => it.name)
}

fn new_names_are_clear<K: store.SavedKey + Equal, V: Equal + Copy + Owned, By: store.Indexes<K, V>>(
  before: store.Table<K, V, store.InMemory, By>,
  after: store.Table<K, V, store.InMemory, By>,
  name_of: fn(V) -> Text,
) -> Bool {
  after.all_changes(before, (id, old_row, new_row) => {
    row = new_row else return true
    if old_row is some(was) and name_of(was) == name_of(row) { return true }
    read_as = reading(name_of(row))
    read_as != ""
      and after.all()
        .to_list()
        .all(((other_id, other)) => other_id == id or reading(name_of(other)) != read_as)
  })
}
