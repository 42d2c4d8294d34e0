// The rules about saved data. They run after every change, and nothing is saved if one is broken.
// Each `proved require` also has `stet prove` show that no mutation breaks that rule, including any
// that's added later. Those about who may change what are here, and the rest are in
// name_rules.stet, shipping_rules.stet and history_rules.stet.
part of state

pub State is saved_state.Stored {
  keeps_members = true
  keeps_jobs = true
  staff_role = Role.manager.rank()  // The lowest rank for an export that takes `Staff`.

  fn rules(before: State, after: State, edit tx: saved_state.Tx) {
    // A new table won't compile until it's listed here, so give it its rules.
    State {
      names: _,
      senders: _,
      screens: _,
      journeys: _,
      languages: _,
      leads: _,
      waiting: _,
      wordings: _,
      ready: _,
      prepared: _,
      fallbacks: _,
      out_of_date: _,
      history: _,
    } = after

    keep_lead_rules(before, after, edit tx)
    keep_manager_rules(before, after, edit tx)
    keep_name_rules(before, after, edit tx)
    keep_shipping_rules(before, after, edit tx)
    keep_history_rules(before, after, edit tx)

    // These are the parts of `is_valid`. They're proved without the help of the guards below, so no
    // mutation even tries to break one.
    if not tx.skips_proof {
      proved require if before.has_real_steps() { after.has_real_steps() }
      proved require if before.is_valid() { after.has_real_fallbacks() }
      proved require if before.is_valid() { after.has_distinct_languages() }
      proved require if before.is_valid() { after.has_no_strays() }
    }
  }

  // How the rows agree with one another. A new release also tests these on all the rows.
  fn invariants(before: State, after: State, edit checks: saved_state.Checks) {
    checks.guard_rule("every step of a journey is a screen", steps_are_screens(before, after))
    checks.guard_rule(
      "a fallback is another language on the board",
      fallbacks_are_languages(before, after),
    )
    checks.guard_rule(
      "nothing is left behind by a deleted language or screen",
      new_rows_belong(before, after) and deletions_are_whole(before, after),
    )

    kept_english =
      checks.keeps_rule("English isn't one of the languages", none_is_english(before, after))
    proved require kept_english
  }
}

// ## Who may change what

// The spec's own rule: only a language's leads say what's ready in it, whatever anyone's role.
fn keep_lead_rules(before: State, after: State, edit tx: saved_state.Tx) {
  State { screens, languages, waiting, ready, prepared, fallbacks, .. } = after

  // A lead's work also goes when a manager deletes its language or its screen. Shipping only
  // puts their mark of the new wording in place of their mark of the old.
  leads_mark = ready.all_changes(before.ready, (key, _, mark) => {
    (language_id, screen_id) = key
    leads_throughout(before, after, language_id, tx.user_id)
      or (mark is none and not (languages.has(language_id) and screens.has(screen_id)))
      or (is_shipped(before, after, screen_id) and (mark is not none) == before.prepared.has(key))
  })

  kept_marks = tx.keeps_rule("only its leads can change what's ready in a language", leads_mark)
  proved require kept_marks

  leads_prepare = prepared.all_changes(before.prepared, (key, _, mark) => {
    (language_id, screen_id) = key
    leads_throughout(before, after, language_id, tx.user_id)
      or (mark is none and not (languages.has(language_id) and waiting.has(screen_id)))
  })

  kept_prepared = tx.keeps_rule("only its leads can prepare wording in a language", leads_prepare)
  proved require kept_prepared

  leads_choose = fallbacks.all_changes(before.fallbacks, (language_id, _, fallback) => {
    leads_throughout(before, after, language_id, tx.user_id)
      or (fallback is none and not languages.has(language_id))
  })

  kept_choices = tx.keeps_rule("only its leads can change a language's fallback", leads_choose)
  proved require kept_choices
}

// A lead has to have been appointed by an earlier change. The exception is for the sample, which
// fills a board that has no languages, and so no lead's work to overrule.
fn leads_throughout(before: State, after: State, language_id: LanguageId, user_id: Str) -> Bool {
  key = (language_id, Text(user_id))
  after.leads.has(key) and (before.leads.has(key) or before.languages.size() == 0)
}

fn keep_manager_rules(before: State, after: State, edit tx: saved_state.Tx) {
  State { names, senders, screens, journeys, languages, leads, waiting, wordings, .. } = after
  is_manager = tx.role >= Role.manager.rank()

  same_plan = screens.all_changes(before.screens, (_, _, _) => false)
    and journeys.all_changes(before.journeys, (_, _, _) => false)
    and languages.all_changes(before.languages, (_, _, _) => false)
    and leads.all_changes(before.leads, (_, _, _) => false)
  kept_plan = tx.keeps_rule("only a manager can change the plan", is_manager or same_plan)
  proved require kept_plan

  same_changes = waiting.all_changes(before.waiting, (_, _, _) => false)
    and wordings.all_changes(before.wordings, (_, _, _) => false)
  kept_changes = tx.keeps_rule(
    "only a manager can announce, move, ship or call off a change",
    is_manager or same_changes,
  )
  proved require kept_changes

  only_own_name = names.all_changes(before.names, (user_id, _, _) => user_id == tx.user_id)
  tx.guard_rule("only a manager can set someone else's name", only_own_name or is_manager)

  // This looks at every row, since a rule isn't told whose account has changed.
  senders_may_send = senders.all().to_list().all(((id, sent_by)) => {
    if tx.members.get(id)?.invited != true { return true }
    tx.members.get(sent_by.user_id) is some(it) and not it.disabled and it.role >= sent_by.rank
  })

  tx.guard_rule("an invitation doesn't outlive its sender's right to send it", senders_may_send)
}
