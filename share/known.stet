// What someone knows of the board. A page follows other people's changes, but can't tell whether
// one has been noticed. So this has each thing as the page first showed it, until a refusal tells
// them of a change to it, or they change it themselves.
//
// Every warning makes the same round trip. site/src/sending.stet hands a request this, which says
// what they saw. src/reasons.stet compares that with what's saved, and refuses with a sentence and
// News. The page shows the sentence, and `learn` takes in the News, so the next try is accepted.
//
//   Method here   What's sent             Compared by         News
//   language      NamedLanguage           about_language      renamed
//   wording       ScreenVersion           about_wordings      reworded
//   place         PlacedChange            about_place         moved, ended
//   new_wording   Sighting<ChangeId>      about_new_wording   new_wording, moved, ended
//   fallback      Sighting<LanguageId?>   about_fallback      fallback
//   screen        Sighting<Screen>        about_screen        edited
//   change        ChangeSighting          about_change        marked, moved, ended
//
// The server counts renames, wordings and moves, so the first three show by themselves that someone
// is behind. For the rest only their page can tell, so it sends a Sighting.
import ./board {
  Board, Change, ChangeId, Language, LanguageId, NamedLanguage, PlacedChange, Screen, ScreenId,
  ScreenVersion,
}
import ./marks { Marks }
import ./news { News }
import ./sighting { ChangeSighting, Sighting }

pub type Known {
  languages: Map<LanguageId, NamedLanguage> = Map(),
  wordings: Map<ScreenId, ScreenVersion> = Map(),
  new_wordings: Map<ScreenId, ChangeId> = Map(),
  fallbacks: Map<LanguageId, Sighting<LanguageId?>> = Map(),
  screens: Map<ScreenId, Sighting<Screen>> = Map(),
  changes: Map<ChangeId, KnownChange> = Map(),

  // Ship goes by the forecast, so these are each as they were when they were first picked.
  picked: Map<ChangeId, KnownChange> = Map(),
}

pub fn Known.of(board: Board) -> Known {
  var known = Known {}
  known.follow(board)
  known
}

// Takes in each board that the page shows. Only what's new to the page counts as known.
pub fn Known.follow(edit self, board: Board) {
  for language in board.languages {
    _ = @languages.get_or_insert(language.id, language.named())
    @fallbacks.get_or_insert(language.id, Sighting.of(language.fallback)).follow(language.fallback)
  }

  for screen in board.screens {
    if not @wordings.has(screen.id) { @wordings[screen.id] = board.version_of(screen.id) }
    @screens.get_or_insert(screen.id, Sighting.of(screen)).follow(screen)
  }

  for change in board.waiting {
    _ = @new_wordings.get_or_insert(change.screen_id, change.id)
    shown = KnownChange.of(board, change)
    @changes.get_or_insert(change.id, shown).follow(shown.marks.value, change.moves)
    if edit @picked.get(change.id) is some(it) { it.follow(shown.marks.value, change.moves) }
  }
}

pub fn Known.pick(edit self, board: Board, change: Change) {
  _ = @picked.get_or_insert(change.id, KnownChange.of(board, change))
}

pub fn Known.learn(edit self, news: News) {
  match news {
    :renamed(now) => @languages[now.id] = now
    :reworded(now) => @wordings[now.screen_id] = now
    :new_wording(screen_id, some(change_id)) => @new_wordings[screen_id] = change_id
    :new_wording(screen_id, none) => _ = @new_wordings.swap_remove(screen_id)
    :fallback(language_id, now) => @fallbacks[language_id] = Sighting.of(now)
    :moved(now, _) | :marked(now) => {
      if edit @changes.get(now.change_id) is some(it) { it.learn(news) }
      if edit @picked.get(now.change_id) is some(it) { it.learn(news) }
    }
    :edited(now) => @screens[now.id] = Sighting.of(now)
    :ended(change_id) => _ = @picked.swap_remove(change_id)
  }
}

// ## What a request says that they saw

pub fn Known.language(self, shown: Language) -> NamedLanguage {
  @languages.get(shown.id) else shown.named()
}

pub fn Known.wording(self, screen_id: ScreenId) -> ScreenVersion {
  @wordings.get(screen_id) else ScreenVersion { screen_id, version: 0 }
}

// A mark is for the change beside its box, which may have replaced the one that they know of.
pub fn Known.new_wording(self, shown: Change) -> Sighting<ChangeId> {
  is_untold = @new_wordings.get(shown.screen_id) is some(id) and id != shown.id
  Sighting { value: shown.id, is_untold }
}

pub fn Known.fallback(self, shown: Language) -> Sighting<LanguageId?> {
  @fallbacks.get(shown.id) else Sighting.of(shown.fallback)
}

pub fn Known.screen(self, shown: Screen) -> Sighting<Screen> {
  @screens.get(shown.id) else Sighting.of(shown)
}

pub fn Known.place(self, shown: Change) -> PlacedChange {
  @changes.get(shown.id)?.placed else shown.placed()
}

pub fn Known.change(self, board: Board, shown: Change) -> ChangeSighting {
  @changes.get(shown.id)?.sighting() else ChangeSighting.of(board, shown)
}

// These are oldest first. One that has stopped waiting is here until they've been told so.
pub fn Known.picked_changes(self, ids: [ChangeId]) -> List<ChangeSighting> {
  ids.sorted_by(id => Text(id)).filter_map(id => @picked.get(id)?.sighting())
}

// ## A waiting change

data KnownChange {
  placed: PlacedChange,    // where they know it to be
  shown_moves: Int,        // how often the page has shown it to have been moved
  marks: Sighting<Marks>,  // the last that the page showed
}

fn KnownChange.of(board: Board, change: Change) -> KnownChange {
  marks = Sighting.of(Marks.of(board, change))
  KnownChange { placed: change.placed(), shown_moves: change.moves, marks }
}

fn KnownChange.follow(edit self, shown: Marks, moves: Int) {
  @shown_moves = moves
  @marks = Sighting { value: shown, is_untold: @marks.is_untold or @marks.value.differ_from(shown) }
}

fn KnownChange.learn(edit self, news: News) {
  if news is :moved(now, moves) {
    @placed = PlacedChange { id: now.change_id, screen_id: now.screen_id, moves }
    @follow(now, moves)
  } else if news is :marked(now) {
    @marks = Sighting.of(now)
  }
}

fn KnownChange.sighting(self) -> ChangeSighting {
  moved_from = if @shown_moves > @placed.moves { @placed.screen_id } else { none }
  ChangeSighting { marks: @marks, moved_from }
}
