import test_tabs
import server/scenarios
import ./helpers/accounts { new_member }
import ./helpers/lookups { board_of }
import ./helpers/requests { mark }
import ./helpers/teams { with_sample }
import ./main { play }

with scenarios

test "a manager loads the sample, once, and leads the languages that it has work for" {
  play(() => {
    (priya, bo) = (new_member("priya", :manager), new_member("bo"))
    expect bo.send(Server.setup.load_sample()) fails e and e.kind is :forbidden
    priya.send(Server.setup.load_sample())
    loaded = board_of(bo)
    expect loaded.screens.size == 18 and loaded.journeys.size == 8
    expect loaded.languages.map(it => it.ready.size) == [18, 13, 15, 10, 8, 0]
    expect loaded.languages.map(it => it.leads.size) == [1, 1, 1, 1, 1, 0]
    expect priya.send(Server.setup.load_sample()) fails e
      and e.message == "The sample can only be loaded onto an empty board."
  })
}

test "an admin is asked before the board is cleared, and a manager isn't offered that"
    with test_tabs {
  play(() => {
    tab = with_sample().open_tab("/")
    expect not new_member("priya", :manager).open_tab("/").is_visible("Clear the board")
    tab.click("Clear the board")
    expect tab.screen().contains("This deletes 18 screens, 8 journeys and every language")
    tab.click("Clear it")
    expect tab.is_visible("Load a sample app")
  })
}

test "only an admin clears the board, and only as they saw it" {
  play(() => {
    (admin, priya) = (with_sample(), new_member("priya", :manager))
    seen = board_of(admin)
    clearing = Server.setup.clear(Seen.of(seen))
    expect priya.send(clearing) fails e and e.message == "Only an admin can clear the board."

    mark(admin, seen.languages[0].id, [seen.screens[0].id], false)
    expect admin.send(clearing) fails e and e.code == "changed_elsewhere"
    admin.send(Server.setup.clear(Seen.of(board_of(admin))))
    expect board_of(priya) == Board {}
  })
}
