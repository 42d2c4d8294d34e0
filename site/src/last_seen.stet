// What a lead's request says that they saw.
import ../../share/board { Board, Language, NamedLanguage, ScreenId, ScreenVersion }

// A tab follows other people's changes, but can't tell whether the lead has noticed one. So their
// next request goes by what the tab had before, and the server refuses it and says what has
// changed. The one after that goes by what's shown. `calls.deciding_on` would stop it too, but
// couldn't say why, and a rename or new wording is easy to miss.
pub helper last_seen(board: Board, language: Language) {
  var named = language.named()
  var versions = Map.of(board.wordings, it => (it.screen_id, it.version))

  pub fn take_language() -> NamedLanguage { replace(edit @named, language.named()) }

  pub fn take_screens(ids: [ScreenId]) -> List<ScreenVersion> {
    seen = ids.map(id => ScreenVersion { screen_id: id, version: @versions.get(id) else 0 })
    for id in ids { @versions[id] = board.version_of(id).version }
    seen
  }
}
