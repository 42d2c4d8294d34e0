// The server against a plain model of NOTES.md, on generated requests from people of each kind.
import calls { Edit, Seen }
import server/scenarios { Reply, TestClient, kill, start }
import ../share/board { Board, Journey, JourneyId, Language, LanguageId, Screen, ScreenId, Steps }
import ./history { Happening }
import ./journeys { JourneyDetails }
import ./languages { LanguageDetails }
import ./main { play }
import ./people { invited }
import ./screens { ScreenDetails }
import ./overview
import ./readiness
import ./leads

with scenarios

// With so few of each, two requests often name the same one.
type Person = priya | meena | ravi | asha  // Priya is a product manager, and Asha is an admin.
type Spot = home | cart | pay
type Tongue = hindi | tamil | odia | urdu
type Spots = [Spot; 2]

type Request =
  | mark(Tongue, Spots, Bool)
  | fall_back(Tongue, Tongue?)
  | appoint(Tongue, Person)
  | release(Tongue, Person)
  | add_screen(Spot)
  | delete_screen(Spot)
  | add_journey(Spots)
  | delete_journey
  | add_language(Tongue)
  | rename_language(Tongue, Tongue)
  | delete_language(Tongue)

data Turn { by: Person, request: Request, then_crashes: Bool }

// This many stay within one page of a language's history.
type Turns = [Turn; 24]

// ## The model

data ModelLanguage {
  name: Text,
  leads: List<Text> = [],
  ready: List<Text> = [],
  fallback: Text? = none,
  history: List<(Text, Happening)> = [],  // oldest first
}

// There's at most one journey.
data Model {
  screens: List<Text> = [],
  journey: List<Text> = [],
  languages: List<ModelLanguage> = [],
}

// Returns whether the request is accepted. Deleting what's already gone is.
fn Model.apply(edit self, by: Person, request: Request) -> Bool {
  match request {
    :mark(tongue, spots, is_ready) => @mark(by, tongue, spots.map(it => Text(it.name)), is_ready)
    :fall_back(tongue, other) => @fall_back(by, tongue, other.map(it => Text(it.name)))
    else => (by is :priya | :asha) and @plan(by, request)
  }
}

fn Model.find(self, name: Str) -> Int? { @languages.find_where(it => it.name == name) }

fn Model.mark(edit self, by: Person, tongue: Tongue, names: [Text], is_ready: Bool) -> Bool {
  at = @find(tongue.name) else return false
  if not names.all(name => @screens.has(name)) { return false }
  edit language = @languages[at]
  if not language.leads.has(by.name) { return false }
  var changed = List<Text>()
  for name in names {
    if language.ready.has(name) != is_ready and not changed.has(name) { changed.push(name) }
  }

  if changed.is_empty() { return true }
  if is_ready {
    language.ready = (language.ready + changed).sorted()
    language.history.push((by.name, :marked_ready(changed)))
  } else {
    language.ready.retain(name => not changed.has(name))
    language.history.push((by.name, :marked_not_ready(changed)))
  }

  true
}

fn Model.fall_back(edit self, by: Person, tongue: Tongue, other: Text?) -> Bool {
  at = @find(tongue.name) else return false
  if other is some(name) and (name == tongue.name or @find(name) is none) { return false }
  edit language = @languages[at]
  if not language.leads.has(by.name) { return false }
  if language.fallback != other {
    language.history.push((by.name, :chose_fallback(other else "English")))
  }

  language.fallback = other
  true
}

fn Model.plan(edit self, by: Person, request: Request) -> Bool {
  match request {
    :appoint(tongue, lead) => {
      edit language = @languages[@find(tongue.name) else return false]
      if language.leads.has(lead.name) { return true }
      language.leads.push(lead.name)
      language.leads.sort()
      language.history.push((by.name, :appointed(lead.name)))
    }
    :release(tongue, lead) => {
      edit language = @languages[@find(tongue.name) else return true]
      language.leads.remove(language.leads.find(lead.name) else return true)
      language.history.push((by.name, :released(lead.name)))
    }
    :add_screen(spot) => {
      if @screens.has(spot.name) { return false }
      @screens.push(spot.name)
    }
    :delete_screen(spot) => {
      if @journey.has(spot.name) { return false }
      @screens.retain(name => name != spot.name)
      for edit language in @languages { language.ready.retain(name => name != spot.name) }
    }
    :add_journey(spots) => {
      if not @journey.is_empty() or spots.any(it => not @screens.has(it.name)) { return false }
      @journey = spots.map(it => Text(it.name))
    }
    :delete_journey => @journey.clear()
    :add_language(tongue) => {
      if @find(tongue.name) is not none { return false }
      @languages.push(ModelLanguage { name: tongue.name })
    }
    :rename_language(from, to) => return @rename(by, from.name, to.name)
    :delete_language(tongue) => {
      if @languages.any(it => it.fallback == tongue.name) { return false }
      at = @find(tongue.name) else return true
      was_ever_ready = @languages[at].history.any(entry => entry.1 is :marked_ready(_))
      if was_ever_ready and by is not :asha { return false }
      @languages.remove(at)
    }
    :mark(..) | :fall_back(..) => panic("that's a lead's request")
  }

  true
}

fn Model.rename(edit self, by: Person, from: Str, to: Str) -> Bool {
  at = @find(from) else return false
  if from == to { return true }
  is_free = @languages[at].ready.is_empty()
    and @languages[at].fallback is none
    and @languages.all(it => it.fallback != from)
  if @find(to) is not none or not (is_free or @languages[at].leads.has(by.name)) { return false }

  @languages[at].name = to
  @languages[at].history.push((by.name, :renamed(from, to)))
  for edit language in @languages {
    if language.fallback == from { language.fallback = Text(to) }
  }

  true
}

// ## The server

// What the server has, in the model's terms.
fn read_back(client: TestClient) -> Model {
  board = client.send(Server.overview.get())
  Model {
    screens: board.screens.map(it => it.name),
    journey: board.journeys.flat_map(it => it.steps.map(step => board.screen_name(step))),
    languages: board.languages.map(it => ModelLanguage {
      name: it.name,
      leads: it.leads.map(lead => lead.name).sorted(),
      ready: it.ready.keys().map(id => board.screen_name(id)).sorted(),
      fallback: it.fallback.map(id => board.language(id)?.name else "A deleted language"),
      history: client.send(Server.history.page(it.id, "")).entries
        .reversed()
        .map(entry => (entry.who, entry.what)),
    }),
  }
}

// One that isn't on the board is asked for all the same, as by a page that's behind.
fn screen_for(board: Board, spot: Spot) -> Screen {
  board.screens.first_where(it => it.name == spot.name)
    else Screen { id: ScreenId("gone"), name: "Gone", area: "" }
}

fn language_for(board: Board, tongue: Tongue) -> Language {
  board.languages.first_where(it => it.name == tongue.name)
    else Language { id: LanguageId("gone"), name: "Gone" }
}

fn send(client: TestClient, user_ids: [Text], request: Request) -> Reply {
  board = client.send(Server.overview.get())
  match request {
    :mark(tongue, spots, is_ready) => {
      seen = spots.map(spot => board.version_of(screen_for(board, spot).id))
      client.post_call(
        Server.readiness.set_ready(language_for(board, tongue).named(), seen, is_ready)
      )
    }
    :fall_back(tongue, other) => {
      (language, to) =
        (language_for(board, tongue), other.map(it => language_for(board, it).named()))
      client.post_call(
        Server.readiness.set_fallback(language.named(), Seen.of(language.fallback), to)
      )
    }
    :appoint(tongue, lead) =>
      client.post_call(Server.leads.appoint(language_for(board, tongue).id, user_ids[Int(lead)]))
    :release(tongue, lead) =>
      client.post_call(Server.leads.release(language_for(board, tongue).id, user_ids[Int(lead)]))
    :add_screen(spot) => client.post_call(Server.screens.add(ScreenDetails { name: spot.name }))
    :delete_screen(spot) =>
      client.post_call(Server.screens.delete(Seen.of(screen_for(board, spot))))
    :add_journey(spots) => {
      steps = Steps.of(spots.map(spot => screen_for(board, spot).id)) else panic("two steps fit")
      client.post_call(Server.journeys.add(JourneyDetails { name: "Buy", steps }))
    }
    :delete_journey => {
      gone = Journey { id: JourneyId("gone"), name: "Gone", steps: [ScreenId("gone")] }
      client.post_call(Server.journeys.delete(Seen.of(board.journeys.first() else gone)))
    }
    :add_language(tongue) =>
      client.post_call(Server.languages.add(LanguageDetails { name: tongue.name }))
    :rename_language(from, to) => {
      language = language_for(board, from)
      change = Edit.of(LanguageDetails { name: language.name }, LanguageDetails { name: to.name })
      client.post_call(Server.languages.update(language.id, change))
    }
    :delete_language(tongue) =>
      client.post_call(Server.languages.delete(Seen.of(language_for(board, tongue))))
  }
}

// Generated requests would seldom get far from an empty board.
const setting_up: List<(Person, Request)> = [
  (:priya, :add_screen(:home)),
  (:priya, :add_screen(:cart)),
  (:priya, :add_screen(:pay)),
  (:priya, :add_language(:hindi)),
  (:priya, :add_language(:tamil)),
  (:priya, :add_language(:odia)),
  (:priya, :appoint(:hindi, :ravi)),
  (:priya, :appoint(:tamil, :meena)),
  (:priya, :appoint(:odia, :meena)),
  (:priya, :add_journey([:home, :cart])),
  (:ravi, :mark(:hindi, [:home, :pay], true)),
  (:meena, :fall_back(:odia, :hindi)),
  (:meena, :mark(:odia, [:cart, :cart], true)),
]

test "the server accepts, refuses, saves and records just what a plain model does" (turns: Turns) {
  set_time_limit(2m)
  play(() => {
    team = [invited("priya", :manager), invited("meena"), invited("ravi"), invited("asha", :admin)]
    user_ids = team.map(it => it.1)
    var model = Model {}
    for (by, request) in setting_up {
      expect model.apply(by, request) and send(team[Int(by)].0, user_ids, request).status() == 200
    }

    for turn in turns {
      // Everyone tries it, starting with its own person, so that most requests find someone who
      // may.
      for offset in 0..4 {
        by = Person.all[(Int(turn.by) + offset) % 4]
        status = send(team[Int(by)].0, user_ids, turn.request).status()
        is_accepted = model.apply(by, turn.request)
        expect if is_accepted { status == 200 } else { 400 <= status < 500 }
        expect read_back(team[0].0) == model
      }

      if turn.then_crashes {
        kill()
        start([])
        expect read_back(team[1].0) == model
      }
    }
  })
}
