// Requests that are sent with no page. One that takes a person is sent at once, as from a page that
// has just loaded. One that takes a `page` only builds the request that a page with that board
// would send, so that a test can send it late.
//
// `Server.FILE.NAME(…)` makes the call that the page would. A client's `send` sends it and returns
// the result, or fails as it would on the page. `post_call` returns the whole reply.
import calls { Edit, ExportCall, Seen }
import tasks
import time
import server/scenarios { Call, Reply, TestClient }
import ../../share/board {
  Area, Board, Change, JourneyId, LanguageId, Name, NamedLanguage, Note, ScreenId, Steps,
}
import ../../share/marks { WaitingWork }
import ../../share/sighting { ChangeSighting, Sighting }
import ../changes
import ../journeys { JourneyDetails }
import ../languages { LanguageDetails }
import ../readiness
import ../screens { ScreenDetails }
import ./lookups { board_of, language_named, screen_named }

// ## The plan

pub fn add_screen(manager: TestClient, name: Name, area: Area = "") -> ScreenId {
  manager.send(Server.screens.add(ScreenDetails { name, area }))
}

pub fn rename_screen(manager: TestClient, from: Str, to: Name) {
  screen = screen_named(manager, from)
  was = ScreenDetails { name: screen.name, area: screen.area }
  _ = manager.send(Server.screens.update(screen.id, Edit.of(was, ScreenDetails {
    ..was,
    name: to,
  })))
}

pub fn delete_screen(manager: TestClient, name: Str) {
  (page, screen) = (board_of(manager), screen_named(manager, name))
  waiting = page.waiting_change(screen.id).map(it => WaitingWork.of(page, it))
  manager.send(Server.screens.delete(Sighting.of(screen), waiting))
}

pub fn add_journey(manager: TestClient, name: Name, steps: Steps) -> JourneyId {
  manager.send(Server.journeys.add(JourneyDetails { name, steps }))
}

pub fn add_language(manager: TestClient, name: Name) -> LanguageId {
  manager.send(Server.languages.add(LanguageDetails { name }))
}

pub fn edit_language(person: TestClient, from: Str, to: Name, launch: time.Date?) {
  saved = language_named(person, from)
  was = LanguageDetails { name: saved.name, launch: saved.launch }
  edited = LanguageDetails { name: to, launch }
  _ = person.send(Server.languages.update(saved.id, Edit.of(was, edited)))
}

pub fn rename_language(person: TestClient, from: Str, to: Name) {
  edit_language(person, from, to, language_named(person, from).launch)
}

pub fn delete_language(person: TestClient, name: Str) {
  person.send(Server.languages.delete(Seen.of(language_named(person, name))))
}

// ## A lead's work

fn named(page: Board, id: LanguageId) -> NamedLanguage {
  page.language(id)?.named() else NamedLanguage { id, name: "Gone", renames: 0 }
}

pub fn marking(
  page: Board,
  id: LanguageId,
  screen_ids: [ScreenId],
  is_ready: Bool,
) -> ExportCall<()> {
  Server.readiness.set_ready(named(page, id), screen_ids.map(it => page.version_of(it)), is_ready)
}

pub fn mark(lead: TestClient, id: LanguageId, screen_ids: [ScreenId], is_ready: Bool) {
  lead.send(marking(board_of(lead), id, screen_ids, is_ready))
}

pub fn first_fallback(page: Board, id: LanguageId, fallback: LanguageId) -> ExportCall<()> {
  Server.readiness.set_fallback(
    named(page, id),
    Sighting<LanguageId?>.of(none),
    named(page, fallback),
  )
}

pub fn fall_back(lead: TestClient, id: LanguageId, fallback: LanguageId) {
  lead.send(first_fallback(board_of(lead), id, fallback))
}

pub fn preparing(page: Board, language: Str, screen: Str, is_ready: Bool) -> ExportCall<()> {
  found =
    page.languages.first_where(it => it.name == language) else panic("no language has that name")
  change = change_for(page, screen)
  Server.readiness.set_prepared(found.named(), change.screen_id, Sighting.of(change.id), is_ready)
}

pub fn prepare(lead: TestClient, language: Str, screen: Str, is_ready: Bool = true) {
  lead.send(preparing(board_of(lead), language, screen, is_ready))
}

// ## Changes

fn change_for(page: Board, screen: Str) -> Change {
  page.waiting.first_where(it => page.screen_name(it.screen_id) == screen)
    else panic("that screen has no change")
}

pub fn announce_for(manager: TestClient, screen: Str, note: Note = "Reworded") {
  manager.send(Server.changes.announce(screen_named(manager, screen).id, note))
}

pub fn moving(page: Board, from: Str, to: Str) -> ExportCall<()> {
  screen = page.screens.first_where(it => it.name == to) else panic("no screen has that name")
  Server.changes.move(change_for(page, from).placed(), screen.id)
}

pub fn move_now(manager: TestClient, from: Str, to: Str) {
  manager.send(moving(board_of(manager), from, to))
}

pub fn calling_off(page: Board, screen: Str) -> ExportCall<()> {
  Server.changes.call_off(Seen.of(ChangeSighting.of(page, change_for(page, screen))))
}

pub fn shipping_of(page: Board, screens: [Str]) -> ExportCall<()> {
  seen = screens.map(screen => ChangeSighting.of(page, change_for(page, screen)))
  Server.changes.ship(Seen.of(seen))
}

pub fn ship_now(manager: TestClient, screens: [Str]) {
  manager.send(shipping_of(board_of(manager), screens))
}

pub fn reword(manager: TestClient, screen: Str, note: Note = "Reworded") {
  announce_for(manager, screen, note: note)
  ship_now(manager, [screen])
}

// ## Several at once

// Sends these at once. The test is run again for other orders in which the server could take them.
pub fn race(requests: [Call]) -> List<Reply> {
  simulate(only: [], () => tasks.map_index(requests.size, i => requests[i].send()))
}

pub fn statuses(replies: [Reply]) -> List<Int> { replies.map(reply => Int(reply.status())) }

// The position of the one request that was accepted.
pub fn winner_of(replies: [Reply]) -> Int {
  expect statuses(replies).count(status => status == 200) == 1
  statuses(replies).find(200) else panic("one was accepted")
}
