// The server against a plain model of NOTES.md, on generated requests from people of each kind.
import calls { Edit, Seen }
import server/scenarios { Reply, TestClient, kill, start }
import ../share/board {
  Board, Change, ChangeId, Journey, JourneyId, Language, LanguageId, Note, Screen, ScreenId, Steps,
}
import ../share/marks { WaitingWork }
import ../share/sighting { ChangeSighting, Sighting }
import ./changes
import ./helpers/accounts { id_of, new_member }
import ./helpers/lookups { board_of }
import ./history { Happening }
import ./journeys { JourneyDetails }
import ./languages { LanguageDetails }
import ./leads
import ./main { play }
import ./readiness
import ./screens { ScreenDetails }

with scenarios

// With so few of each, two requests often name the same one.
type Person = priya | meena | ravi | asha  // Priya is a product manager, and Asha is an admin.
type Spot = home | cart | pay | help
type Tongue = hindi | tamil | odia | urdu
type Memo = coupon | banner
type Spots = [Spot; 2]

type Request =
  | mark(Tongue, Spots, Bool)
  | fall_back(Tongue, Tongue?)
  | prepare(Tongue, Spot, Bool)
  | announce(Spot, Memo)
  | move(Spot, Spot)
  | call_off(Spot)
  | ship(Spots)
  | appoint(Tongue, Person)
  | release(Tongue, Person)
  | add_screen(Spot)
  | delete_screen(Spot)
  | add_journey(Spots)
  | delete_journey
  | add_language(Tongue)
  | rename_language(Tongue, Tongue)
  | delete_language(Tongue)

data Turn { by: Person, request: Request, then_crashes: Bool }

// This many stay within one page of a language's history.
type Turns = [Turn; 24]

// ## The model

data ModelLanguage {
  name: Text,
  leads: List<Text> = [],
  ready: List<Text> = [],
  prepared: List<Text> = [],
  out_of_date: List<Text> = [],
  fallback: Text? = none,
  history: List<(Text, Happening)> = [],  // oldest first
}

// There's at most one journey.
data Model {
  screens: List<Text> = [],
  journey: List<Text> = [],
  languages: List<ModelLanguage> = [],
  waiting: List<(Text, Text)> = [],  // each screen and its note, oldest first
  shipped: List<(Text, Text)> = [],  // each screen and its latest note, by name
}

// Returns whether the request is accepted. Deleting what's already gone is.
fn Model.apply(edit self, by: Person, request: Request) -> Bool {
  match request {
    :mark(tongue, spots, is_ready) => @mark(by, tongue, spots.map(it => Text(it.name)), is_ready)
    :fall_back(tongue, other) => @fall_back(by, tongue, other.map(it => Text(it.name)))
    :prepare(tongue, spot, is_ready) => @prepare(by, tongue, spot.name, is_ready)
    else => (by is :priya | :asha) and @plan(by, request)
  }
}

fn Model.find(self, name: Str) -> Int? { @languages.find_where(it => it.name == name) }

fn Model.mark(edit self, by: Person, tongue: Tongue, names: [Text], is_ready: Bool) -> Bool {
  at = @find(tongue.name) else return false
  if not names.all(name => @screens.has(name)) { return false }
  edit language = @languages[at]
  if not language.leads.has(by.name) { return false }
  var changed = List<Text>()
  for name in names {
    if language.ready.has(name) != is_ready and not changed.has(name) { changed.push(name) }
  }

  if changed.is_empty() { return true }
  if is_ready {
    language.ready = (language.ready + changed).sorted()
    language.out_of_date.retain(name => not changed.has(name))
    language.history.push((by.name, :marked_ready(changed)))
  } else {
    language.ready.retain(name => not changed.has(name))
    language.history.push((by.name, :marked_not_ready(changed)))
  }

  true
}

fn Model.fall_back(edit self, by: Person, tongue: Tongue, other: Text?) -> Bool {
  at = @find(tongue.name) else return false
  if other is some(name) and (name == tongue.name or @find(name) is none) { return false }
  edit language = @languages[at]
  if not language.leads.has(by.name) { return false }
  if language.fallback != other {
    language.history.push((by.name, :chose_fallback(other else "English")))
  }

  language.fallback = other
  true
}

fn Model.is_waiting(self, screen: Str) -> Bool { @waiting.any(it => it.0 == screen) }

fn Model.prepare(edit self, by: Person, tongue: Tongue, screen: Str, is_ready: Bool) -> Bool {
  if not @is_waiting(screen) { return false }
  edit language = @languages[@find(tongue.name) else return false]
  if not language.leads.has(by.name) { return false }
  if language.prepared.has(screen) == is_ready { return true }
  set_listed(edit language.prepared, screen, is_ready)
  language.history.push((by.name, if is_ready { :prepared(screen) } else { :unprepared(screen) }))
  true
}

fn Model.move(edit self, from: Str, to: Str) -> Bool {
  at = @waiting.find_where(it => it.0 == from) else return false
  if not @screens.has(to) or @is_waiting(to) { return false }
  if @languages.any(it => it.prepared.has(from)) { return false }
  @waiting[at].0 = to
  true
}

fn Model.call_off(edit self, by: Person, screen: Str) -> Bool {
  if not @is_waiting(screen) { return false }
  @waiting.retain(it => it.0 != screen)
  for edit language in @languages {
    if language.prepared.has(screen) { language.history.push((by.name, :called_off(screen))) }
    set_listed(edit language.prepared, screen, false)
  }

  true
}

fn Model.ship(edit self, by: Person, screens: [Text]) -> Bool {
  if not screens.all(screen => @is_waiting(screen)) { return false }
  picked = @waiting.filter(it => screens.has(it.0))
  @shipped = (@shipped.filter(it => not screens.has(it.0)) + picked).sorted()
  @waiting.retain(it => not screens.has(it.0))
  for edit language in @languages {
    var now_ready = List<Text>(), lost = List<Text>()
    for screen in screens {
      (was_ready, is_ready) = (language.ready.has(screen), language.prepared.has(screen))
      if is_ready { now_ready.push(screen) } else if was_ready { lost.push(screen) }
      if was_ready or is_ready { set_listed(edit language.out_of_date, screen, not is_ready) }
      set_listed(edit language.ready, screen, is_ready)
      set_listed(edit language.prepared, screen, false)
    }

    if now_ready.size + lost.size > 0 {
      language.history.push((by.name, :shipped(now_ready, lost)))
    }
  }

  true
}

fn set_listed(edit names: List<Text>, name: Str, is_listed: Bool) {
  names.retain(other => other != name)
  if is_listed { names.push(name) }
  names.sort()
}

fn Model.plan(edit self, by: Person, request: Request) -> Bool {
  match request {
    :announce(spot, memo) => {
      if not @screens.has(spot.name) or @is_waiting(spot.name) { return false }
      @waiting.push((spot.name, memo.name))
    }
    :move(from, to) => return @move(from.name, to.name)
    :call_off(spot) => return @call_off(by, spot.name)
    :ship(spots) => return @ship(by, Set.of(spots.map(it => Text(it.name))).keys())
    :appoint(tongue, lead) => {
      edit language = @languages[@find(tongue.name) else return false]
      if language.leads.has(lead.name) { return true }
      language.leads.push(lead.name)
      language.leads.sort()
      language.history.push((by.name, :appointed(lead.name)))
    }
    :release(tongue, lead) => {
      edit language = @languages[@find(tongue.name) else return true]
      language.leads.remove(language.leads.find(lead.name) else return true)
      language.history.push((by.name, :released(lead.name)))
    }
    :add_screen(spot) => {
      if @screens.has(spot.name) { return false }
      @screens.push(spot.name)
    }
    :delete_screen(spot) => {
      if @journey.has(spot.name) { return false }
      @screens.retain(name => name != spot.name)
      @waiting.retain(it => it.0 != spot.name)
      @shipped.retain(it => it.0 != spot.name)
      for edit language in @languages {
        set_listed(edit language.ready, spot.name, false)
        set_listed(edit language.prepared, spot.name, false)
        set_listed(edit language.out_of_date, spot.name, false)
      }
    }
    :add_journey(spots) => {
      if not @journey.is_empty() or spots.any(it => not @screens.has(it.name)) { return false }
      @journey = spots.map(it => Text(it.name))
    }
    :delete_journey => @journey.clear()
    :add_language(tongue) => {
      if @find(tongue.name) is not none { return false }
      @languages.push(ModelLanguage { name: tongue.name })
    }
    :rename_language(from, to) => return @rename(by, from.name, to.name)
    :delete_language(tongue) => {
      if @languages.any(it => it.fallback == tongue.name) { return false }
      at = @find(tongue.name) else return true
      was_ever_ready =
        @languages[at].history.any(entry => entry.1 is :marked_ready(_) | :prepared(_))
      if was_ever_ready and by is not :asha { return false }
      @languages.remove(at)
    }
    :mark(..) | :fall_back(..) | :prepare(..) => panic("that's a lead's request")
  }

  true
}

fn Model.rename(edit self, by: Person, from: Str, to: Str) -> Bool {
  at = @find(from) else return false
  if from == to { return true }
  is_free = @languages[at].ready.is_empty()
    and @languages[at].prepared.is_empty()
    and @languages[at].fallback is none
    and @languages.all(it => it.fallback != from)
  if @find(to) is not none or not (is_free or @languages[at].leads.has(by.name)) { return false }

  @languages[at].name = to
  @languages[at].history.push((by.name, :renamed(from, to)))
  for edit language in @languages {
    if language.fallback == from { language.fallback = Text(to) }
  }

  true
}

// ## The server

// What the server has, in the model's terms.
fn read_back(client: TestClient) -> Model {
  board = board_of(client)
  Model {
    screens: board.screens.map(it => it.name),
    journey: board.journeys.flat_map(it => it.steps.map(step => board.screen_name(step))),
    languages: board.languages.map(it => ModelLanguage {
      name: it.name,
      leads: it.leads.map(lead => lead.name).sorted(),
      ready: it.ready.keys().map(id => board.screen_name(id)).sorted(),
      prepared: it.prepared.keys().map(id => board.screen_name(id)).sorted(),
      out_of_date: it.out_of_date.keys().map(id => board.screen_name(id)).sorted(),
      fallback: it.fallback.map(id => board.language(id)?.name else "A deleted language"),
      history: client.send(Server.history.page(it.id, "")).entries
        .reversed()
        .map(entry => (entry.who, entry.what)),
    }),
    waiting: board.waiting.map(it => (board.screen_name(it.screen_id), Text(it.note))),
    shipped: board.wordings.map(it => (board.screen_name(it.screen_id), Text(it.note))).sorted(),
  }
}

// One that isn't on the board is asked for all the same, as by a page that's behind.
fn screen_for(board: Board, spot: Spot) -> Screen {
  board.screens.first_where(it => it.name == spot.name)
    else Screen { id: ScreenId("gone"), name: "Gone", area: "" }
}

fn language_for(board: Board, tongue: Tongue) -> Language {
  board.languages.first_where(it => it.name == tongue.name)
    else Language { id: LanguageId("gone"), name: "Gone" }
}

fn change_for(board: Board, spot: Spot) -> Change {
  screen_id = screen_for(board, spot).id
  board.waiting_change(screen_id) else Change { id: ChangeId("gone"), screen_id, note: "Gone" }
}

fn send(client: TestClient, user_ids: [Text], request: Request) -> Reply {
  board = board_of(client)
  match request {
    :mark(tongue, spots, is_ready) => {
      seen = spots.map(spot => board.version_of(screen_for(board, spot).id))
      client.post_call(
        Server.readiness.set_ready(language_for(board, tongue).named(), seen, is_ready)
      )
    }
    :fall_back(tongue, other) => {
      (language, to) =
        (language_for(board, tongue), other.map(it => language_for(board, it).named()))
      client.post_call(
        Server.readiness.set_fallback(language.named(), Sighting.of(language.fallback), to)
      )
    }
    :prepare(tongue, spot, is_ready) => {
      (language, change) = (language_for(board, tongue).named(), change_for(board, spot))
      client.post_call(
        Server.readiness.set_prepared(language, change.screen_id, Sighting.of(change.id), is_ready)
      )
    }
    :announce(spot, memo) => {
      note = Note.of(memo.name) else panic("it's short")
      client.post_call(Server.changes.announce(screen_for(board, spot).id, note))
    }
    :move(from, to) => client.post_call(
      Server.changes.move(change_for(board, from).placed(), screen_for(board, to).id)
    )
    :call_off(spot) => {
      seen = ChangeSighting.of(board, change_for(board, spot))
      client.post_call(Server.changes.call_off(Seen.of(seen)))
    }
    :ship(spots) => {
      seen = spots.map(spot => ChangeSighting.of(board, change_for(board, spot)))
      client.post_call(Server.changes.ship(Seen.of(seen)))
    }
    :appoint(tongue, lead) =>
      client.post_call(Server.leads.appoint(language_for(board, tongue).id, user_ids[Int(lead)]))
    :release(tongue, lead) =>
      client.post_call(Server.leads.release(language_for(board, tongue).id, user_ids[Int(lead)]))
    :add_screen(spot) => client.post_call(Server.screens.add(ScreenDetails { name: spot.name }))
    :delete_screen(spot) => {
      screen = screen_for(board, spot)
      waiting = board.waiting_change(screen.id).map(it => WaitingWork.of(board, it))
      client.post_call(Server.screens.delete(Sighting.of(screen), waiting))
    }
    :add_journey(spots) => {
      steps = Steps.of(spots.map(spot => screen_for(board, spot).id)) else panic("two steps fit")
      client.post_call(Server.journeys.add(JourneyDetails { name: "Buy", steps }))
    }
    :delete_journey => {
      gone = Journey { id: JourneyId("gone"), name: "Gone", steps: [ScreenId("gone")] }
      client.post_call(Server.journeys.delete(Seen.of(board.journeys.first() else gone)))
    }
    :add_language(tongue) =>
      client.post_call(Server.languages.add(LanguageDetails { name: tongue.name }))
    :rename_language(from, to) => {
      language = language_for(board, from)
      change = Edit.of(LanguageDetails { name: language.name }, LanguageDetails { name: to.name })
      client.post_call(Server.languages.update(language.id, change))
    }
    :delete_language(tongue) =>
      client.post_call(Server.languages.delete(Seen.of(language_for(board, tongue))))
  }
}

// Generated requests would seldom get far from an empty board.
const setting_up: List<(Person, Request)> = [
  (:priya, :add_screen(:home)),
  (:priya, :add_screen(:cart)),
  (:priya, :add_screen(:pay)),
  (:priya, :add_screen(:help)),
  (:priya, :add_language(:hindi)),
  (:priya, :add_language(:tamil)),
  (:priya, :add_language(:odia)),
  (:priya, :appoint(:hindi, :ravi)),
  (:priya, :appoint(:tamil, :meena)),
  (:priya, :appoint(:odia, :meena)),
  (:priya, :add_journey([:home, :cart])),
  (:ravi, :mark(:hindi, [:home, :pay], true)),
  (:meena, :fall_back(:odia, :hindi)),
  (:meena, :mark(:odia, [:cart, :cart], true)),
  (:priya, :announce(:pay, :banner)),
  (:priya, :ship([:pay, :pay])),
  (:priya, :announce(:pay, :coupon)),
  (:priya, :announce(:cart, :coupon)),
  (:priya, :announce(:home, :coupon)),
  (:meena, :prepare(:tamil, :cart, true)),
  (:ravi, :prepare(:hindi, :home, true)),
  (:priya, :move(:pay, :help)),
]

test "the server accepts, refuses, saves and records just what a plain model does" (turns: Turns) {
  set_time_limit(2m)
  play(() => {
    team = [
      new_member("priya", :manager), new_member("meena"), new_member("ravi"),
      new_member("asha", :admin),
    ]
    user_ids = Person.all.map(it => id_of(team[0], it.name))
    var model = Model {}
    for (by, request) in setting_up {
      expect model.apply(by, request) and send(team[Int(by)], user_ids, request).status() == 200
    }

    for turn in turns {
      // Everyone tries it, starting with its own person, so that most requests find someone who
      // may.
      for offset in 0..4 {
        by = Person.all[(Int(turn.by) + offset) % 4]
        status = send(team[Int(by)], user_ids, turn.request).status()
        is_accepted = model.apply(by, turn.request)
        expect if is_accepted { status == 200 } else { 400 <= status < 500 }
        expect read_back(team[0]) == model
      }

      if turn.then_crashes {
        kill()
        start([])
        expect read_back(team[1]) == model
      }
    }
  })
}
