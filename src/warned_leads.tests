// A language's page against a plain model of the warnings that its lead is owed, on generated work
// by other people and presses on good and bad networks.
import test_tabs { BrowserTab }
import server/scenarios { TestClient, wait }
import ../share/board { LanguageId, Name }
import ./account { signed_in }
import ./changes { reword }
import ./history
import ./languages { add_language, rename }
import ./leads { new_lead }
import ./main { play }
import ./people { id_of }
import ./refusals { Network, press_on }
import ./screens { add_screen }

with scenarios, test_tabs

type Spot = cart | home

// Something that another person does, and that the lead then has to be told of.
type Topic = rename | reword(Spot)

type Press = tick(Spot)

data Turn { meanwhile: [Topic?; 2], presses: [Press; 2], network: Network }
type Turns = [Turn; 4]

data Model { owed: Set<Topic> = Set(), name: Name = "Tamil" }

fn Press.concerns(self) -> List<Topic> {
  match self {
    :tick(spot) => [:rename, :reword(spot)]
  }
}

// What a refusal has in it if it tells of this.
fn Model.words_for(self, topic: Topic) -> Text {
  match topic {
    :rename => "is now called {@name}."
    :reword(spot) => "The wording of “{spot.name}” has changed"
  }
}

fn happen(edit model: Model, admin: TestClient, tamil: LanguageId, topic: Topic) {
  match topic {
    :rename => {
      model.name = if model.name == "Tamil" { "Tamizh" } else { "Tamil" }
      rename(admin, tamil, model.name)
    }
    :reword(spot) => reword(admin, spot.name)
  }

  model.owed.add(topic)
}

fn control_for(press: Press) -> Text {
  match press {
    :tick(spot) => "{spot.name} is ready"
  }
}

// Each press that's saved adds one.
fn entries_by_meena(person: TestClient, id: LanguageId) -> Int {
  person.send(Server.history.page(id, "")).entries.count(entry => entry.who == "meena")
}

test "a lead's press is saved just when they're owed no warning that concerns it" (turns: Turns) {
  set_time_limit(3m)
  play(() => {
    admin = signed_in("admin")
    tamil = add_language(admin, "Tamil")
    admin.send(Server.leads.appoint(tamil, id_of(admin, "admin")))
    for spot in Spot.all { _ = add_screen(admin, spot.name) }
    tab = new_lead("meena", tamil).open_tab("/languages/{tamil}?tab=checklist")
    var model = Model {}, saved = 0
    for turn in turns {
      for topic in turn.meanwhile.filter_map(it => it) { happen(edit model, admin, tamil, topic) }
      wait(5s)

      // On a good network each press is answered before the next is made.
      for presses in turn.presses.chunks(if turn.network is :ok { 1 } else { 2 }) {
        shown = press_on(tab, turn.network, presses.map(control_for)).join(" ")
        if turn.network is not :offline {
          saved += presses.count(press => not press.concerns().any(it => model.owed.has(it)))
        }

        expect entries_by_meena(admin, tamil) == saved
        model.owed = Set.of(model.owed.keys().filter(it => not shown.contains(model.words_for(it))))
      }
    }
  })
}
