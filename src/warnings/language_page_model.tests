// A language's page against a plain model of the warnings that its lead is owed, on generated work
// by other people and presses on good and bad networks.
import test_tabs { role }
import server/scenarios { TestClient, wait }
import ../../share/board { LanguageId, Name, Note }
import ../../share/sighting { Sighting }
import ../helpers/accounts { appoint, new_lead, signed_in }
import ../helpers/lookups { board_of, language_named }
import ../helpers/refusals { Network, press_on }
import ../helpers/requests {
  add_language, add_screen, announce_for, calling_off, rename_language, ship_now,
}
import ../history
import ../main { play }
import ../readiness

with scenarios, test_tabs

type Spot = cart | home

// Something that another person does, and that the lead then has to be told of.
type Topic = rename | reword(Spot) | replace(Spot) | fall_back

const topics: List<Topic> = [
  :rename, :reword(:cart), :reword(:home), :replace(:cart), :replace(:home), :fall_back,
]

type Press = tick(Spot) | prepare(Spot) | choose_fallback

data Turn { meanwhile: [Topic?; 3], presses: [Press; 2], network: Network }

// Each turn takes seconds in Chromium. Raise this for a longer search.
type Turns = [Turn; 2]

// Each screen always has a change waiting.
data Model {
  owed: Set<Topic> = Set(),
  name: Name = "Tamil",
  fallback: Text = "English",
  announced: [Int; 2] = [0, 0],  // for each screen
}

fn Model.note(self, spot: Spot) -> Note {
  Note.of("Draft {@announced[Int(spot)]}") else panic("it's short")
}

fn Press.concerns(self) -> List<Topic> {
  match self {
    :tick(spot) => [:rename, :reword(spot)]
    :prepare(spot) => [:rename, :replace(spot)]
    :choose_fallback => [:rename, :fall_back]
  }
}

// What a refusal has in it if it tells of this.
fn Model.words_for(self, topic: Topic) -> Text {
  match topic {
    :rename => "is now called {@name}."
    :reword(spot) => "The wording of “{spot.name}” has changed"
    :replace(spot) =>
      "The new wording for “{spot.name}” has changed since you saw it, and is now “{@note(spot)}”."
    :fall_back => "The fallback has changed since you saw it, and is now {@fallback}."
  }
}

// The name and the fallback may be changed back to what they were.
fn happen(edit model: Model, admin: TestClient, topic: Topic) {
  match topic {
    :rename => {
      was = replace(edit model.name, if model.name == "Tamil" { "Tamizh" } else { "Tamil" })
      rename_language(admin, was, model.name)
    }
    :reword(spot) | :replace(spot) => {
      if topic is :reword(_) {
        ship_now(admin, [spot.name])
      } else {
        admin.send(calling_off(board_of(admin), spot.name))
      }

      model.announced[Int(spot)] += 1
      announce_for(admin, spot.name, note: model.note(spot))
      model.owed.add(:replace(spot))
    }
    :fall_back => {
      model.fallback = if model.fallback == "English" { "Hindi" } else { "English" }
      language = language_named(admin, model.name)
      chosen = board_of(admin).languages.first_where(it => it.name == model.fallback)?.named()
      admin.send(
        Server.readiness.set_fallback(language.named(), Sighting.of(language.fallback), chosen)
      )
    }
  }

  model.owed.add(topic)
  wait(2s)
}

// Two presses in a row choose different fallbacks, and neither is the current one.
fn Model.choice(self, place: Int) -> Text {
  ["Hindi", "Odia", "Urdu"].filter(name => name != @fallback)[place]
}

fn Model.controls_for(self, press: Press, place: Int) -> List<Text> {
  match press {
    :tick(spot) => [role(:tab, "Checklist"), "{spot.name} is ready"]
    :prepare(spot) => [
      role(:tab, "Checklist"),
      "New wording of {spot.name} is ready: {@note(spot)}",
    ]
    :choose_fallback => [role(:tab, "Fallback"), "Use {@choice(place)}"]
  }
}

// Each press that's saved adds one.
fn entries_by_meena(person: TestClient, id: LanguageId) -> Int {
  person.send(Server.history.page(id, "")).entries.count(entry => entry.who == "meena")
}

test "a lead's press is refused with every warning that it's owed, or else saved" (turns: Turns) {
  set_time_limit(3m)
  play(() => {
    admin = signed_in("admin")
    tamil = add_language(admin, "Tamil")
    appoint(admin, tamil, "admin")
    for name in [Name("Hindi"), "Odia", "Urdu"] { _ = add_language(admin, name) }
    var model = Model {}, saved = 0
    for spot in Spot.all {
      _ = add_screen(admin, spot.name)
      announce_for(admin, spot.name, note: model.note(spot))
    }

    tab = new_lead("meena", tamil).open_tab("/languages/{tamil}?tab=checklist")
    for turn in turns {
      for topic in turn.meanwhile.filter_map(it => it) { happen(edit model, admin, topic) }

      // On a good network each press is answered before the next is made.
      for presses in turn.presses.chunks(if turn.network is :ok { 1 } else { 2 }) {
        before = copy model
        var controls = List<Text>()
        for place, press in presses {
          controls += before.controls_for(press, place)
          if turn.network is :offline { continue }
          model.owed = Set.of(model.owed.keys().filter(it => not press.concerns().has(it)))
          if press.concerns().any(it => before.owed.has(it)) { continue }
          saved += 1
          if press is :choose_fallback { model.fallback = before.choice(place) }
        }

        shown = press_on(tab, turn.network, controls).join(" ")
        expect entries_by_meena(admin, tamil) == saved
        expect topics.filter(it => shown.contains(before.words_for(it)))
          == topics.filter(it => before.owed.has(it) and not model.owed.has(it))
      }
    }
  })
}
