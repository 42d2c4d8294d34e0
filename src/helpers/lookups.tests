// What the server has, read with no page.
import server/scenarios { TestClient }
import ../../share/board { Board, Language, Screen }
import ../history
import ../overview

// What a page that this person loads now would have.
pub fn board_of(person: TestClient) -> Board { person.send(Server.overview.get()) }

pub fn language_named(person: TestClient, name: Str) -> Language {
  board_of(person).languages.first_where(it => it.name == name)
    else panic("no language has that name")
}

pub fn screen_named(person: TestClient, name: Str) -> Screen {
  board_of(person).screens.first_where(it => it.name == name) else panic("no screen has that name")
}

// Each waiting change's screen and note, in order.
pub fn waiting(person: TestClient) -> List<Text> {
  page = board_of(person)
  page.waiting.map(it => "{page.screen_name(it.screen_id)}: {it.note}")
}

// The size of each language's history.
pub fn history_sizes(person: TestClient) -> List<Int> {
  board_of(person).languages.map(it => person.send(Server.history.page(it.id, "")).entries.size)
}

pub fn entries_since(person: TestClient, sizes: [Int]) -> List<Int> {
  now = history_sizes(person)
  List.filled_by(now.size, i => now[i] - sizes[i])
}
