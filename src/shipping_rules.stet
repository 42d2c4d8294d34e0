// The rules about what becomes of marks and labels when a change ships, or otherwise stops waiting.
part of state

fn keep_shipping_rules(before: State, after: State, edit tx: saved_state.Tx) {
  State { screens, languages, waiting, wordings, ready, prepared, out_of_date, .. } = after

  // Otherwise they'd pass for marks of the screen's next change.
  takes_marks = waiting.all_changes(before.waiting, (id, was, _) => {
    was is none or languages.all().keys().all(language_id => not prepared.has((language_id, id)))
  })

  kept_fresh = tx.keeps_rule("a change's marks go when it stops waiting", takes_marks)
  proved require kept_fresh

  // So no tick outlasts the wording that it was for.
  ships_as_prepared = wordings.all_changes(before.wordings, (id, _, row) => {
    wording = row else return not screens.has(id)
    before.waiting.get(id)?.note == wording.note
      and not waiting.has(id)
      and wording.version > before.version_of(id)
      and languages.all().keys().all(it => ready.has((it, id)) == before.prepared.has((it, id)))
  })

  kept_wording = tx.keeps_rule("new wording is ready just where it was prepared", ships_as_prepared)
  proved require kept_wording

  labels_are_true = out_of_date.all_changes(before.out_of_date, (key, _, label) => {
    if label is none {
      ready.has(key) or not (languages.has(key.0) and screens.has(key.1))
    } else {
      is_shipped(before, after, key.1) and before.ready.has(key) and not ready.has(key)
    }
  })

  labels_follow_marks = ready.all_changes(before.ready, (key, _, mark) => {
    if mark is none {
      out_of_date.has(key) or not (is_shipped(before, after, key.1) and languages.has(key.0))
    } else {
      not out_of_date.has(key)
    }
  })

  kept_labels = tx.keeps_rule(
    "a screen is out of date from when shipping takes it away until it's next ready",
    labels_are_true and labels_follow_marks,
  )
  proved require kept_labels
}

fn is_shipped(before: State, after: State, id: ScreenId) -> Bool {
  after.wordings.has(id) and after.version_of(id) != before.version_of(id)
}
