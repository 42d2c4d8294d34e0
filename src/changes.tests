// Each figure here was worked out by hand from src/sample.stet.
import json
import test_tabs { css }
import server/scenarios { TestClient, anonymous }
import ../share/board { Board }
import ./leads
import ./main { play }
import ./people { id_of }
import ./screens { screen_named }
import ./setup { Team, board_of, language_named, team_with_sample }
import ./history

with scenarios

// The team and the sample, with Meena appointed to Tamil.
pub fn team() -> Team {
  people = team_with_sample()
  (tamil, meena) = (language_named(people.kiran, "Tamil"), id_of(people.kiran, "Meena"))
  people.kiran.send(Server.leads.appoint(tamil, meena))
  people
}

pub fn announce_for(manager: TestClient, screen: Str, note: Note = "Reworded") {
  manager.send(Server.changes.announce(screen_named(manager, screen).id, note))
}

// The size of each language's history.
fn history_sizes(person: TestClient) -> List<Int> {
  board_of(person).languages.map(it => person.send(Server.history.page(it.id, "")).entries.size)
}

// ## Announcing

test "announcing changes nothing for shoppers, and adds to no history" {
  play(() => {
    Team { kiran, .. } = team()
    (before, sizes) = (board_of(kiran), history_sizes(kiran))
    announce_for(kiran, "Cart", note: "Adds a coupon box")
    after = board_of(kiran)
    expect after.waiting.map(it => (after.screen_name(it.screen_id), Text(it.note)))
      == [("Cart", "Adds a coupon box")]
    expect Board { ..after, waiting: [] } == before and history_sizes(kiran) == sizes
  })
}

test "a screen has one waiting change, whose note can be seen and has up to 200 characters" {
  play(() => {
    Team { kiran, meena, .. } = team()
    announce_for(kiran, "Cart")
    expect announce_for(kiran, "Cart") fails e
      and e.message == "“Cart” already has a change waiting. Ship it or call it off first."
    for note in [Note(""), " ", "\u{200B}"] {
      expect announce_for(kiran, "Home", note: note) fails e
        and e.message == "Enter a note that can be seen."
    }

    expect announce_for(meena, "Home") fails e and e.kind is :forbidden
    expect kiran.send(Server.changes.announce(ScreenId("gone"), "Reworded")) fails e
      and e.message == "That screen has been deleted."

    (home, letter) = (Text(screen_named(kiran, "Home").id), each("a", "த"))
    for (length, status) in [(201, 400), (200, 200)] {
      body = json.fill(`{"screen_id": ?, "note": ?}`, home, letter.repeat(length))
      expect kiran.post("/_calls/changes/announce", body).status() == status
    }

    expect board_of(meena).waiting.map(it => it.note.char_count()) == [8, 200]
  })
}

test "a manager announces changes, which the whole team sees oldest first" with test_tabs {
  play(() => {
    Team { kiran, meena, .. } = team()
    tab = kiran.open_tab("/")
    tab.click("Changes")
    expect tab.is_visible("No changes are waiting.")
    for (screen, note) in [("Cart", "Adds a coupon box"), ("Home", "New banner"), ("Cart", "No")] {
      tab.type("Screen", screen)
      tab.type("What's changing", note)
      tab.click("Announce")
    }

    expect tab.is_visible("“Cart” already has a change waiting. Ship it or call it off first.")
    tab.type("Screen", "Search")
    tab.type("What's changing", "a".repeat(201))
    tab.click("Announce")
    expect tab.is_visible("Keep the note to 200 characters.")

    onlooker = meena.open_tab("/changes")
    expect onlooker.texts(css(".change h2")) == ["Cart", "Home"]
    expect onlooker.texts(css(".change .note")) == ["Adds a coupon box", "New banner"]
    expect not onlooker.is_visible("Announce")

    visitor = anonymous().open_tab("/changes")
    expect visitor.is_visible("Sign in") and not visitor.received_text().contains("New banner")
  })
}
