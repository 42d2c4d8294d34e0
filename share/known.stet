// What someone knows of the board. A page follows other people's changes, but can't tell whether
// one has been noticed. So this has each thing as the page first showed it, until a refusal tells
// them of a change to it, or they change it themselves.
import ./board {
  Board, Change, ChangeId, Language, LanguageId, NamedLanguage, PlacedChange, ScreenId,
  ScreenVersion,
}
import ./news { News }

pub type Known {
  languages: Map<LanguageId, NamedLanguage>,
  versions: Map<ScreenId, Int>,
  moves: Map<ChangeId, Int>,
}

pub fn Known.of(board: Board) -> Known {
  Known {
    languages: Map.of(board.languages, it => (it.id, it.named())),
    versions: Map.of(board.wordings, it => (it.screen_id, it.version)),
    moves: Map.of(board.waiting, it => (it.id, it.moves)),
  }
}

pub fn Known.learn(edit self, news: News) {
  match news {
    :renamed(now) => @languages[now.id] = now
    :reworded(now) => @versions[now.screen_id] = now.version
    :moved(now) => @moves[now.id] = now.moves
  }
}

// ## What a request says that they saw

pub fn Known.language(self, shown: Language) -> NamedLanguage {
  @languages.get(shown.id) else shown.named()
}

pub fn Known.screen_version(self, screen_id: ScreenId) -> ScreenVersion {
  ScreenVersion { screen_id, version: @versions.get(screen_id) else 0 }
}

pub fn Known.placed(self, shown: Change) -> PlacedChange {
  PlacedChange { ..shown.placed(), moves: @moves.get(shown.id) else 0 }
}
