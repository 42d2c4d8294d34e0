// The rules about what people, screens, journeys and languages may be called.
part of state

fn keep_name_rules(before: State, after: State, edit tx: saved_state.Tx) {
  State { names, languages, .. } = after
  is_admin = tx.role >= Role.admin.rank()

  // An admin who is added at startup names themselves, and may be the only way back in.
  no_new_namesake = names.all_changes(before.names, (user_id, old_name, new_name) => {
    name = new_name else return true
    (is_admin and user_id == tx.user_id and old_name is none)
      or (old_name is some(was) and reading(was) == reading(name))
      or names.all().to_list().all(((id, it)) => id == user_id or reading(it) != reading(name))
  })

  kept_apart = tx.keeps_rule("nobody is given someone else's name", no_new_namesake)
  proved require kept_apart

  // These two aren't invariants, since an earlier release may have saved names that break them.
  are_clear = names_are_clear(before, after)
  kept_names = tx.keeps_rule("a new name can be read, and not mistaken for another", are_clear)
  proved require kept_names

  none_reads_english = languages.all_new_values(
    before.languages,
    it => it.name,
    name => reading(name) != reading("English"),
  )
  kept_foreign = tx.keeps_rule("English isn't one of the languages", none_reads_english)
  proved require kept_foreign

  leads_rename = languages.all_changes(before.languages, (id, _, _) => {
    not (is_renamed(before, after, id) and before.has_work_under(id))
      or leads_throughout(before, after, id, tx.user_id)
  })

  kept_work = tx.keeps_rule("only its leads can rename a language that's in use", leads_rename)
  proved require kept_work
}

fn is_renamed(before: State, after: State, id: LanguageId) -> Bool {
  before.languages.get(id) is some(was)
    and after.languages.get(id) is some(now)
    and was.name != now.name
}

// Whether some lead's marks or choice of fallback are shown under this language's name.
fn State.has_work_under(self, id: LanguageId) -> Bool {
  @ready.count_under(id) > 0
    or @prepared.count_under(id) > 0
    or @fallbacks.has(id)
    or not @languages_falling_back_on(id).is_empty()
}

pub fn names_are_clear(before: State, after: State) -> Bool {
  new_names_are_clear(before.screens, after.screens, it => it.name)
    and new_names_are_clear(before.journeys, after.journeys, it => it.name)
    and new_names_are_clear(before.languages, after.languages, it => it.name)
}

fn new_names_are_clear<K: store.SavedKey + Equal, V: Equal + Copy + Owned, By: store.Indexes<K, V>>(
  before: store.Table<K, V, store.InMemory, By>,
  after: store.Table<K, V, store.InMemory, By>,
  name_of: fn(V) -> Text,
) -> Bool {
  after.all_changes(before, (id, old_row, new_row) => {
    row = new_row else return true
    if old_row is some(was) and name_of(was) == name_of(row) { return true }
    read_as = reading(name_of(row))
    read_as != ""
      and after.all()
        .to_list()
        .all(((other_id, other)) => other_id == id or reading(name_of(other)) != read_as)
  })
}
