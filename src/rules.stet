// The rules about saved data. They run after every change, and nothing is saved if one is broken.
// Each `proved require` also has `stet prove` show that no mutation breaks that rule, including any
// that's added later.
part of state

pub State is saved_state.Stored {
  keeps_members = true
  keeps_jobs = true
  staff_role = Role.manager.rank()  // The lowest rank for an export that takes `Staff`.

  // Who may change what.
  fn rules(before: State, after: State, edit tx: saved_state.Tx) {
    // A new table won't compile until it's listed here.
    State { names, screens, journeys, languages, leads, ready, fallbacks, history } = after
    is_manager = tx.role >= Role.manager.rank()

    only_own_name = names.all_changes(before.names, (user_id, _, _) => user_id == tx.user_id)
    tx.guard_rule("only a manager can set someone else's name", only_own_name or is_manager)

    same_plan = screens.all_changes(before.screens, (_, _, _) => false)
      and journeys.all_changes(before.journeys, (_, _, _) => false)
      and languages.all_changes(before.languages, (_, _, _) => false)
      and leads.all_changes(before.leads, (_, _, _) => false)
    kept_plan = tx.keeps_rule("only a manager can change the plan", is_manager or same_plan)
    proved require kept_plan

    // A lead's work also goes when a manager deletes its language or its screen.
    leads_mark = ready.all_changes(before.ready, (key, _, mark) => {
      (language_id, screen_id) = key
      leads.has((language_id, tx.user_id))
        or (mark is none and not (languages.has(language_id) and screens.has(screen_id)))
    })

    kept_marks = tx.keeps_rule("only its leads can change what's ready in a language", leads_mark)
    proved require kept_marks

    leads_choose = fallbacks.all_changes(before.fallbacks, (language_id, _, fallback) => {
      leads.has((language_id, tx.user_id)) or (fallback is none and not languages.has(language_id))
    })

    kept_choices = tx.keeps_rule("only its leads can change a language's fallback", leads_choose)
    proved require kept_choices

    is_honest = history.all_changes(before.history, (key, old_event, new_event) => {
      match new_event {
        some(event) => old_event is none and event.user_id == tx.user_id
        none => not languages.has(key.0)
      }
    })

    kept_history =
      tx.keeps_rule("nobody can rewrite history, or add to it as someone else", is_honest)
    proved require kept_history
  }

  // How the rows agree with one another. A new release also tests these on all the rows.
  fn invariants(before: State, after: State, edit checks: saved_state.Checks) {
    checks.guard_rule("every step of a journey is a screen", steps_are_screens(before, after))
    checks.guard_rule(
      "a fallback is another language on the board",
      fallbacks_are_languages(before, after),
    )
    checks.guard_rule(
      "nothing is left behind by a deleted language or screen",
      new_rows_belong(before, after) and deletions_are_whole(before, after),
    )
  }
}

fn steps_are_screens(before: State, after: State) -> Bool {
  State { screens, journeys, .. } = after
  journeys.all_new_values(
    before.journeys,
    it => it.steps,
    steps => steps.all(id => screens.has(id)),
  )
    and screens.all_changes(before.screens, (id, _, _) => {
      screens.has(id) or after.journeys_through(id).is_empty()
    })
}

fn fallbacks_are_languages(before: State, after: State) -> Bool {
  State { languages, fallbacks, .. } = after
  fallbacks.all_changes(before.fallbacks, (id, _, fallback) => {
    if fallback is some(other) { other != id and languages.has(other) } else { true }
  })
    and languages.all_changes(before.languages, (id, _, _) => {
      languages.has(id) or after.languages_falling_back_on(id).is_empty()
    })
}

fn new_rows_belong(before: State, after: State) -> Bool {
  State { screens, languages, leads, ready, fallbacks, history, .. } = after
  leads.all_changes(before.leads, (key, _, row) => row is none or languages.has(key.0))
    and fallbacks.all_changes(before.fallbacks, (id, _, row) => row is none or languages.has(id))
    and history.all_changes(before.history, (key, _, row) => row is none or languages.has(key.0))
    and ready.all_changes(before.ready, (key, _, row) => {
      row is none or (languages.has(key.0) and screens.has(key.1))
    })
}

fn deletions_are_whole(before: State, after: State) -> Bool {
  State { screens, languages, leads, ready, fallbacks, history, .. } = after
  languages.all_changes(before.languages, (id, _, _) => {
    languages.has(id)
      or (leads.count_under(id) == 0
        and ready.count_under(id) == 0
        and history.count_under(id) == 0
        and not fallbacks.has(id))
  })
    and screens.all_changes(before.screens, (id, _, _) => {
      screens.has(id) or languages.all().keys().all(language_id => not ready.has((language_id, id)))
    })
}
