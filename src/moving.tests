// Moving a change to another screen. Each figure here was worked out by hand from src/sample.stet.
import test_tabs { css }
import server/scenarios { anonymous, becomes_true, kill, start, wait }
import ../share/board { Board, Name, Note }
import ./changes
import ./helpers/accounts { new_lead, new_member }
import ./helpers/lookups { board_of, history_sizes, language_named, screen_named, waiting }
import ./helpers/pages {
  figures, forecast_rows, labels, move_on, open_checklist, open_forecast, send_move,
}
import ./helpers/requests {
  add_language, add_screen, announce_for, delete_screen, move_now, moving, prepare, preparing, race,
  reword, ship_now, statuses,
}
import ./helpers/teams { Team, sample_team }
import ./main { play }

with scenarios

test "a moved change keeps its note and its place, and frees the screen that it left" {
  play(() => {
    Team { kiran, .. } = sample_team(meena_leads: "Tamil")
    for (screen, note) in [("Search", Note("One")), ("Cart", "Two"), ("Home", "Three")] {
      announce_for(kiran, screen, note: note)
    }

    move_now(kiran, "Search", "Search results")
    expect waiting(kiran) == ["Search results: One", "Cart: Two", "Home: Three"]
    move_now(kiran, "Search results", "Reviews")
    announce_for(kiran, "Search", note: "Four")
    expect waiting(kiran) == ["Reviews: One", "Cart: Two", "Home: Three", "Search: Four"]

    before = board_of(kiran)
    kill()
    start([])
    expect board_of(kiran) == before
  })
}

test "only a manager moves a change, and only to another screen that's there and has none" {
  play(() => {
    Team { kiran, meena, .. } = sample_team(meena_leads: "Tamil")
    for screen in ["Cart", "Home"] { announce_for(kiran, screen) }
    _ = add_screen(kiran, "Wallet")
    page = board_of(kiran)
    delete_screen(kiran, "Wallet")
    for (to, reason) in [
      ("Home", "“Home” already has a change waiting. Ship it or call it off first."),
      ("Cart", "That change is already for “Cart”. Pick another screen."),
      ("Wallet", "That screen has been deleted."),
    ] {
      expect kiran.send(moving(page, "Cart", to)) fails e and e.message == reason
    }

    request = moving(page, "Cart", "Reviews")
    expect [meena, anonymous()].map(it => it.post_call(request).status()) == [403, 401]
    expect board_of(kiran).waiting == page.waiting
  })
}

test "a change isn't moved while a language has it prepared, even by that language's lead" {
  play(() => {
    Team { priya, kiran, meena } = sample_team(meena_leads: "Tamil")
    for screen in ["Cart", "Home"] { announce_for(kiran, screen) }
    prepare(meena, "Tamil", "Cart")
    prepare(priya, "Hindi", "Cart")
    (before, sizes) = (board_of(kiran), history_sizes(kiran))
    for manager in [copy kiran, copy priya] {
      expect move_now(manager, "Cart", "Reviews") fails e
        and e.message.starts_with(
          "That change has been prepared for “Cart” in Hindi and Tamil, so it can't be moved."
        )
    }

    expect board_of(kiran) == before and history_sizes(kiran) == sizes

    // Another change's marks are no hindrance, and nor are marks that have been taken back.
    move_now(kiran, "Home", "Search")
    for language in ["Hindi", "Tamil"] { prepare(priya, language, "Cart", is_ready: false) }
    move_now(kiran, "Cart", "Reviews")
    expect waiting(kiran) == ["Reviews: Reworded", "Search: Reworded"]
  })
}

test "of two moves and an announcement that race for one screen, one wins and no change is lost" {
  play(() => {
    (kiran, priya) = (new_member("Kiran", :manager), new_member("Priya", :admin))
    screen_ids = [Name("Cart"), "Home", "Search"].map(name => add_screen(kiran, name))
    announce_for(kiran, "Cart", note: "One")
    announce_for(kiran, "Home", note: "Two")
    page = board_of(kiran)
    replies = race([
      kiran.new_call(moving(page, "Cart", "Search")),
      priya.new_call(moving(page, "Home", "Search")),
      priya.new_call(Server.changes.announce(screen_ids[2], "Three")),
    ])
    expected: List<Text> = match statuses(replies) {
      [200, 400, 400] => ["Search: One", "Home: Two"]
      [400, 200, 400] => ["Cart: One", "Search: Two"]
      [400, 400, 200] => ["Cart: One", "Home: Two", "Search: Three"]
      else => panic("just one should win")
    }

    expect waiting(kiran) == expected
  })
}

test "of two moves and a mark that race for one change, one wins" {
  play(() => {
    (kiran, priya) = (new_member("Kiran", :manager), new_member("Priya", :admin))
    for name in [Name("Cart"), "Home", "Search"] { _ = add_screen(kiran, name) }
    tamil = add_language(kiran, "Tamil")
    meena = new_lead("meena", tamil)
    announce_for(kiran, "Cart")
    page = board_of(kiran)
    replies = race([
      kiran.new_call(moving(page, "Cart", "Home")),
      priya.new_call(moving(page, "Cart", "Search")),
      meena.new_call(preparing(page, "Tamil", "Cart", true)),
    ])
    (screen, marks) = match statuses(replies) {
      [200, 400, 400] => ("Home", 0)
      [400, 200, 400] => ("Search", 0)
      [400, 400, 200] => ("Cart", 1)
      else => panic("just one should win")
    }

    expect waiting(kiran) == ["{screen}: Reworded"]
    expect language_named(kiran, "Tamil").prepared.size == marks
  })
}

// ## Through the page

test "the languages at risk and the checklists follow a move, and shoppers see what they did"
    with test_tabs {
  set_time_limit(2m)
  play(() => {
    Team { kiran, meena, .. } = sample_team(meena_leads: "Tamil")
    (before, sizes, note) =
      (board_of(kiran), history_sizes(kiran), Note("Says which bank apps are down"))
    announce_for(kiran, "Payment options", note: note)
    (tab, checklist) = (kiran.open_tab("/changes"), open_checklist(meena, "Tamil"))
    expect tab.texts(css(".at-risk")) == ["At risk in Hindi, Tamil, and Bengali"]

    move_on(tab, "Payment options", "UPI payment")
    expect tab.is_visible("Moved the change to “UPI payment”.") and not tab.is_visible("Move it")
    expect tab.texts(css(".change h2, .note, .at-risk"))
      == ["UPI payment", note, "At risk in Hindi and Marathi"]
    expect becomes_true(
      15s,
      () => checklist.is_visible("New wording of UPI payment is ready: {note}"),
    )
    expect checklist.count(css(".new-wording")) == 1
    expect Board { ..board_of(kiran), waiting: [] } == before and history_sizes(kiran) == sizes
    expect not meena.open_tab("/changes").is_visible("Move the change from UPI payment")
  })
}

test "a moved change is forecast, prepared and shipped for its new screen" with test_tabs {
  set_time_limit(2m)
  play(() => {
    Team { kiran, meena, .. } = sample_team(meena_leads: "Tamil")
    announce_for(kiran, "Payment options", note: "Says which bank apps are down")
    tab = open_forecast(kiran, ["Payment options"])
    move_on(tab, "Payment options", "UPI payment")
    expect forecast_rows(tab) == [
      "Hindi | 8 → 6 | 0 → 4 | Search and pay by UPI, Use a festival offer",
      "Marathi | 2 → 2 | 10 → 12 | ",
      "Tamil | 4 → 4 | 7 → 7 | ",
      "Bengali | 0 → 0 | 17 → 17 | ",
      "Konkani | 1 → 1 | 23 → 21 | ",
      "Odia | 0 → 0 | 0 → 0 | ",
    ]
    expect tab.texts(css(".forecast strong")) == ["8 → 6", "0 → 4", "10 → 12", "23 → 21"]

    open_checklist(meena, "Tamil")
      .click("New wording of UPI payment is ready: Says which bank apps are down")
    fresh = open_forecast(kiran, ["UPI payment"])
    for button in ["Ship 1 change", "Ship"] { fresh.click(button) }
    expect figures(kiran)[2] == "6 · 3 switches · 16 of 18 screens ready"
    (languages, upi, options) = (
      board_of(kiran).languages,
      screen_named(kiran, "UPI payment").id,
      screen_named(kiran, "Payment options").id,
    )
    expect languages.filter(it => it.out_of_date.has(upi)).map(it => it.name)
      == ["Hindi", "Marathi"]
    expect languages.filter(it => it.ready.has(options)).map(it => it.name)
      == ["Hindi", "Tamil", "Bengali"]
  })
}

test "a manager moves a change twice with only a keyboard, on a phone" with test_tabs {
  set_time_limit(2m)
  play(() => {
    Team { kiran, .. } = sample_team(meena_leads: "Tamil")
    for screen in ["Search", "Cart"] { announce_for(kiran, screen) }
    tab = kiran.open_tab("/changes")
    tab.resize(320, 640)
    tab.focus("Pick Search")
    tab.press("tab")
    for (typed, screen) in [("resu", "Search results"), ("rev", "Reviews")] {
      tab.press("enter")
      expect tab.is_focused("Move it to") and not tab.overflows_horizontally(css("dialog[open]"))
      tab.type("Move it to", typed)
      for _ in 0..2 { tab.press("enter") }
      wait(2s)
      expect tab.texts(css(".change h2")) == [screen, "Cart"]
      expect tab.is_focused("Move the change from {screen}")
    }

    for key in ["enter", "escape"] { tab.press(key) }
    expect tab.is_focused("Move the change from Reviews")
    expect not tab.overflows_horizontally(css("html"))
  })
}

test "the page says why a screen can't have the change, and lets the manager pick another"
    with test_tabs {
  set_time_limit(2m)
  play(() => {
    Team { priya, kiran, .. } = sample_team(meena_leads: "Tamil")
    for screen in ["Cart", "Home"] { announce_for(kiran, screen) }
    _ = add_screen(kiran, "Wallet")
    tab = kiran.open_tab("/changes")
    move_on(tab, "Cart", "Home")
    expect tab.is_visible("“Home” already has a change waiting. Ship it or call it off first.")
    send_move(tab, "Cart")
    expect tab.is_visible("That change is already for “Cart”. Pick another screen.")

    tab.type("Move it to", "Wall")
    tab.press("enter")
    delete_screen(priya, "Wallet")
    wait(15s)
    tab.click("Move it")
    expect tab.is_visible("That screen has been deleted.")
    wait(2s)
    send_move(tab, "Reviews")
    expect tab.texts(css(".change h2")) == ["Reviews", "Home"]
  })
}

test "a refusal that names the longest screen fits a phone" with test_tabs {
  set_time_limit(2m)
  play(() => {
    (kiran, name) = (new_member("Kiran", :manager), Name.of("W".repeat(60)) else panic("60 fit"))
    _ = add_screen(kiran, name)
    announce_for(kiran, name, note: Note.of("m".repeat(200)) else panic("200 fit"))
    tab = kiran.open_tab("/changes")
    tab.resize(320, 800)
    move_on(tab, name, name)
    expect tab.screen().contains("That change is already for")
    for part in ["html", "dialog[open]"] { expect not tab.overflows_horizontally(css(part)) }
  })
}

test "a moved change outlasts the screen that it left, and leaves labels alone until it ships"
    with test_tabs {
  set_time_limit(3m)
  play(() => {
    Team { kiran, .. } = sample_team(meena_leads: "Tamil")
    reword(kiran, "Cart", note: "Adds a coupon box")
    _ = add_screen(kiran, "Wallet")
    announce_for(kiran, "Wallet", note: "Shows the delivery fee")
    move_now(kiran, "Wallet", "Cart")
    delete_screen(kiran, "Wallet")
    expect kiran.open_tab("/changes").texts(css(".change h2, .at-risk"))
      == ["Cart", "At risk in no language"]
    expect labels(kiran) == List<Text>.filled(5, "Out of date Adds a coupon box") + [""]
    ship_now(kiran, ["Cart"])
    expect labels(kiran) == List<Text>.filled(5, "Out of date Shows the delivery fee") + [""]
  })
}
