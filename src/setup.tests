import test_tabs { BrowserTab }
import server/scenarios { TestClient }
import ./account { signed_in }
import ./main { play }
import ./people { invited }
import ./readiness { mark }

with scenarios

// Loads the sample, and returns the admin, who then leads every language but Odia.
pub fn with_sample() -> TestClient {
  admin = signed_in("admin")
  admin.send(Server.setup.load_sample())
  admin
}

// Priya is an admin, and has loaded the sample. Kiran is a manager, and Meena is a team member.
// Neither of them leads anything.
pub data Team { priya: TestClient, kiran: TestClient, meena: TestClient }

pub fn team_with_sample() -> Team {
  (priya, _) = invited("Priya", :admin)
  priya.send(Server.setup.load_sample())
  Team { priya, kiran: invited("Kiran", :manager).0, meena: invited("Meena").0 }
}

// What a page that this person loads now would have.
pub fn board_of(person: TestClient) -> Board { person.send(Server.overview.get()) }

pub fn language_named(person: TestClient, name: Str) -> LanguageId {
  listed = person.send(Server.overview.get()).languages
  listed.first_where(language => language.name == name)?.id else panic("no language has that name")
}

pub fn open_language(person: TestClient, name: Str) -> BrowserTab {
  person.open_tab("/languages/{language_named(person, name)}")
}

test "a manager loads the sample, once, and leads the languages that it has work for" {
  play(() => {
    ((priya, _), (bo, _)) = (invited("priya", :manager), invited("bo"))
    expect bo.send(Server.setup.load_sample()) fails e and e.kind is :forbidden
    priya.send(Server.setup.load_sample())
    loaded = bo.send(Server.overview.get())
    expect loaded.screens.size == 18 and loaded.journeys.size == 8
    expect loaded.languages.map(it => it.ready.size) == [18, 13, 15, 10, 8, 0]
    expect loaded.languages.map(it => it.leads.size) == [1, 1, 1, 1, 1, 0]
    expect priya.send(Server.setup.load_sample()) fails e
      and e.message == "The sample can only be loaded onto an empty board."
  })
}

test "an admin is asked before the board is cleared, and a manager isn't offered that"
    with test_tabs {
  play(() => {
    tab = with_sample().open_tab("/")
    expect not invited("priya", :manager).0.open_tab("/").is_visible("Clear the board")
    tab.click("Clear the board")
    expect tab.screen().contains("This deletes 18 screens, 8 journeys and every language")
    tab.click("Clear it")
    expect tab.is_visible("Load a sample app")
  })
}

test "only an admin clears the board, and only as they saw it" {
  play(() => {
    (admin, (priya, _)) = (with_sample(), invited("priya", :manager))
    seen = admin.send(Server.overview.get())
    clearing = Server.setup.clear(Seen.of(seen))
    expect priya.send(clearing) fails e and e.message == "Only an admin can clear the board."

    mark(admin, seen.languages[0].id, [seen.screens[0].id], false)
    expect admin.send(clearing) fails e and e.code == "changed_elsewhere"
    admin.send(Server.setup.clear(Seen.of(admin.send(Server.overview.get()))))
    expect priya.send(Server.overview.get()) == Board {}
  })
}
