// What a lead's request says that they saw.
import ../../share/board { Language, NamedLanguage }

// A tab follows other people's changes, but can't tell whether the lead has noticed one. So their
// next request goes by what the tab had before, and the server refuses it and says what has
// changed. The one after that goes by what's shown. `calls.deciding_on` would stop it too, but
// couldn't say why, and a rename is easy to miss.
pub helper last_seen(language: Language) {
  var named = language.named()

  pub fn take_language() -> NamedLanguage { replace(edit @named, language.named()) }
}
