// How the saved rows hang together. The first half says what that means, for proofs. The second
// tests it as the server runs, by looking only at what has changed.
part of state

// A new server starts out valid, and rules.stet proves that each change keeps it so.
pub spec fn State.is_valid(self) -> Bool {
  @has_real_steps() and @has_real_fallbacks() and @has_distinct_languages() and @has_no_strays()
}

pub proof fn new_state_is_valid() { claim State {}.is_valid() }

spec fn State.has_real_steps(self) -> Bool {
  every id: JourneyId {
    every step: ScreenId {
      if @passes_through(id, step) { @screens.has(step) }
    }
  }
}

spec fn State.passes_through(self, id: JourneyId, step: ScreenId) -> Bool {
  @journeys.row(id) is some(journey) and journey.steps.has(step)
}

spec fn State.has_real_fallbacks(self) -> Bool {
  every id: LanguageId {
    if @fallbacks.row(id) is some(other) { other != id and @languages.has(other) }
  }
}

// No two languages go by the same name, and that includes English.
pub spec fn State.has_distinct_languages(self) -> Bool {
  every id: LanguageId {
    if @languages.row(id) is some(language) {
      language.name != "English"
        and every other: LanguageId { other == id or @languages.row(other)?.name != language.name }
    }
  }
}

// Nothing belongs to a language, a screen or a change that isn't there.
pub spec fn State.has_no_strays(self) -> Bool {
  (every id: LanguageId {
    if @fallbacks.has(id) { @languages.has(id) }
  })
    and (every key: (LanguageId, Text) {
      if @leads.has(key) or @history.has(key) { @languages.has(key.0) }
    })
    and (every id: ScreenId {
      if @waiting.has(id) or @wordings.has(id) { @screens.has(id) }
    })
    and (every key: (LanguageId, ScreenId) {
      if @prepared.has(key) { @languages.has(key.0) and @waiting.has(key.1) }
    })
    and (every key: (LanguageId, ScreenId) {
      if @out_of_date.has(key) { @languages.has(key.0) and @wordings.has(key.1) }
    })
    and every key: (LanguageId, ScreenId) {
      if @ready.has(key) { @languages.has(key.0) and @screens.has(key.1) }
    }
}

// ## The tests that a change has to pass

fn steps_are_screens(before: State, after: State) -> Bool {
  State { screens, journeys, .. } = after
  journeys.all_new_values(
    before.journeys,
    it => it.steps,
    steps => steps.all(id => screens.has(id)),
  )
    and screens.all_changes(before.screens, (id, _, _) => {
      screens.has(id) or after.journeys_through(id).is_empty()
    })
}

fn fallbacks_are_languages(before: State, after: State) -> Bool {
  State { languages, fallbacks, .. } = after
  fallbacks.all_changes(before.fallbacks, (id, _, fallback) => {
    if fallback is some(other) { other != id and languages.has(other) } else { true }
  })
    and languages.all_changes(before.languages, (id, _, _) => {
      languages.has(id) or after.languages_falling_back_on(id).is_empty()
    })
}

fn none_is_english(before: State, after: State) -> Bool {
  after.languages.all_new_values(
    before.languages,
    it => it.name,
    name => not is_plainly_english(name),
  )
}

fn new_rows_belong(before: State, after: State) -> Bool {
  State { screens, languages, leads, waiting, ready, prepared, fallbacks, history, .. } = after
  leads.all_changes(before.leads, (key, _, row) => row is none or languages.has(key.0))
    and fallbacks.all_changes(before.fallbacks, (id, _, row) => row is none or languages.has(id))
    and history.all_changes(before.history, (key, _, row) => row is none or languages.has(key.0))
    and waiting.all_changes(before.waiting, (id, _, row) => row is none or screens.has(id))
    and after.wordings.all_changes(before.wordings, (id, _, row) => row is none or screens.has(id))
    and prepared.all_changes(before.prepared, (key, _, row) => {
      row is none or (languages.has(key.0) and waiting.has(key.1))
    })
    and after.out_of_date.all_changes(before.out_of_date, (key, _, row) => {
      row is none or (languages.has(key.0) and after.wordings.has(key.1))
    })
    and ready.all_changes(before.ready, (key, _, row) => {
      row is none or (languages.has(key.0) and screens.has(key.1))
    })
}

fn deletions_are_whole(before: State, after: State) -> Bool {
  State { screens, languages, leads, ready, fallbacks, history, .. } = after
  languages.all_changes(before.languages, (id, _, _) => {
    languages.has(id)
      or (leads.count_under(id) == 0
        and ready.count_under(id) == 0
        and after.prepared.count_under(id) == 0
        and after.out_of_date.count_under(id) == 0
        and history.count_under(id) == 0
        and not fallbacks.has(id))
  })
    and screens.all_changes(before.screens, (id, _, _) => {
      screens.has(id)
        or (not after.waiting.has(id)
          and not after.wordings.has(id)
          and languages.all().keys().all(language_id => {
            not ready.has((language_id, id)) and not after.out_of_date.has((language_id, id))
          }))
    })
}
