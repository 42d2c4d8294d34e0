// Each figure here was worked out by hand from src/sample.stet.
import json
import test_tabs { css }
import server/scenarios { anonymous, becomes_true, kill, start, stored_rows, wait }
import ../share/board { Board, Language, Name }
import ./helpers/accounts { appoint, new_lead, new_member }
import ./helpers/lookups {
  board_of, entries_since, history_sizes, language_named, screen_named, waiting,
}
import ./helpers/pages {
  figures, forecast_rows, history_of, labels, move_on, open_checklist, open_forecast, open_language,
  send_move, shown_in, warnings,
}
import ./helpers/refusals { replaced }
import ./helpers/requests {
  add_language, add_screen, announce_for, calling_off, delete_language, delete_screen, mark,
  marking, move_now, moving, prepare, preparing, race, rename_language, rename_screen, reword,
  ship_now, shipping_of, statuses,
}
import ./helpers/teams { Team, sample_team }
import ./main { play }
import ./setup

with scenarios

// ## Announcing

test "announcing changes nothing for shoppers, and adds to no history" {
  play(() => {
    Team { kiran, .. } = sample_team(meena_leads: "Tamil")
    (before, sizes) = (board_of(kiran), history_sizes(kiran))
    announce_for(kiran, "Cart", note: "Adds a coupon box")
    after = board_of(kiran)
    expect after.waiting.map(it => (after.screen_name(it.screen_id), Text(it.note)))
      == [("Cart", "Adds a coupon box")]
    expect Board { ..after, waiting: [] } == before and history_sizes(kiran) == sizes
  })
}

test "a screen has one waiting change, whose note can be seen and has up to 200 characters" {
  play(() => {
    Team { kiran, meena, .. } = sample_team(meena_leads: "Tamil")
    announce_for(kiran, "Cart")
    expect announce_for(kiran, "Cart") fails e
      and e.message == "“Cart” already has a change waiting. Ship it or call it off first."
    for note in [Note(""), " ", "\u{200B}"] {
      expect announce_for(kiran, "Home", note: note) fails e
        and e.message == "Enter a note that can be seen."
    }

    expect announce_for(meena, "Home") fails e and e.kind is :forbidden
    expect kiran.send(Server.changes.announce(ScreenId("gone"), "Reworded")) fails e
      and e.message == "That screen has been deleted."

    (home, letter) = (Text(screen_named(kiran, "Home").id), each("a", "த"))
    for (length, status) in [(201, 400), (200, 200)] {
      body = json.fill(`{"screen_id": ?, "note": ?}`, home, letter.repeat(length))
      expect kiran.post("/_calls/changes/announce", body).status() == status
    }

    expect board_of(meena).waiting.map(it => it.note.char_count()) == [8, 200]
  })
}

test "a manager announces changes, which the whole team sees oldest first" with test_tabs {
  set_time_limit(2m)
  play(() => {
    Team { kiran, meena, .. } = sample_team(meena_leads: "Tamil")
    tab = kiran.open_tab("/")
    tab.click("Changes")
    expect tab.is_visible("No changes are waiting.")
    for (screen, note) in [("Cart", "Adds a coupon box"), ("Home", "New banner"), ("Cart", "No")] {
      tab.type("Screen", screen)
      tab.type("What's changing", note)
      tab.click("Announce")
    }

    expect tab.is_visible("“Cart” already has a change waiting. Ship it or call it off first.")
    tab.type("Screen", "Search")
    tab.type("What's changing", "a".repeat(201))
    tab.click("Announce")
    expect tab.is_visible("Keep the note to 200 characters.")

    onlooker = meena.open_tab("/changes")
    expect onlooker.texts(css(".change h2")) == ["Cart", "Home"]
    expect onlooker.texts(css(".change .note")) == ["Adds a coupon box", "New banner"]
    expect not onlooker.is_visible("Announce")

    visitor = anonymous().open_tab("/changes")
    expect visitor.is_visible("Sign in") and not visitor.received_text().contains("New banner")
  })
}

// ## Preparing

test "only a language's leads prepare wording there, apart from its current wording"
    with test_tabs {
  play(() => {
    Team { priya, kiran, meena } = sample_team(meena_leads: "Tamil")
    announce_for(kiran, "Cart")
    (before, tamil) = (board_of(kiran), language_named(kiran, "Tamil").id)
    for (person, language) in before.languages.map(it => (copy kiran, it.name))
        + [(copy meena, "Hindi")] {
      expect prepare(person, language, "Cart") fails e
        and e.message == "Only a lead for {language} can change that."
    }

    for _ in 0..2 { prepare(meena, "Tamil", "Cart") }
    prepare(priya, "Hindi", "Cart")
    after = board_of(kiran)
    expect after.languages.map(it => it.prepared.size) == [1, 0, 1, 0, 0, 0]
    expect after.languages.map(it => Language { ..it, prepared: Set() }) == before.languages

    mark(meena, tamil, [screen_named(meena, "Cart").id], false)
    expect language_named(kiran, "Tamil").prepared.size == 1
    prepare(meena, "Tamil", "Cart", is_ready: false)
    expect history_of(kiran, tamil)[..4] == [
      "Meena marked the new wording of Cart not ready",
      "Meena marked Cart not ready",
      "Meena marked the new wording of Cart ready",
      "Kiran appointed Meena as a lead",
    ]
  })
}

test "a screen is at risk while it's ready and its waiting wording isn't" with test_tabs {
  set_time_limit(2m)
  play(() => {
    Team { priya, kiran, meena } = sample_team(meena_leads: "Tamil")
    announce_for(kiran, "Cart")
    expect warnings(kiran) == List<Text>.filled(5, "1 at risk") + [""]

    // UPI payment is only ready in Hindi and Marathi.
    announce_for(kiran, "UPI payment")
    prepare(meena, "Tamil", "Cart")
    for screen in ["Cart", "UPI payment"] { prepare(priya, "Bengali", screen) }
    expect warnings(meena) == ["2 at risk", "2 at risk", "", "", "1 at risk", ""]

    tab = meena.open_tab("/changes")
    expect tab.texts(css(".prepared")) == ["Prepared in Tamil and Bengali", "Prepared in Bengali"]
    expect tab.texts(css(".at-risk"))
      == ["At risk in Hindi, Marathi, and Konkani", "At risk in Hindi and Marathi"]
  })
}

test "the checklist offers a lead both marks, with the note" with test_tabs {
  play(() => {
    Team { kiran, meena, .. } = sample_team(meena_leads: "Tamil")
    announce_for(kiran, "Cart", note: "Adds a coupon box")
    announce_for(kiran, "UPI payment")
    (tab, box) = (open_checklist(meena, "Tamil"), "New wording of Cart is ready: Adds a coupon box")
    expect tab.texts(css(".new-wording small")) == ["Adds a coupon box", "Reworded"]
    expect tab.count(css(".new-wording .badge")) == 1 and not tab.is_checked(box)

    tab.set_network(:late_request(5s))
    tab.click(box)
    expect tab.is_checked(box)
      and not tab.is_checked("New wording of UPI payment is ready: Reworded")
    tab.set_network(:ok)
    wait(10s)
    expect not tab.is_visible("At risk") and tab.is_checked("Cart is ready")
    tab.click("Cart is ready")
    expect tab.is_checked(box) and not tab.is_checked("Cart is ready")

    onlooker = open_checklist(kiran, "Tamil")
    expect onlooker.is_checked(box) and onlooker.is_disabled(box)
  })
}

test "prepared wording counts as a ready screen, in who may rename or delete a language"
    with test_tabs {
  play(() => {
    Team { priya, kiran, meena } = sample_team(meena_leads: "Tamil")
    odia = language_named(kiran, "Odia").id
    appoint(kiran, odia, "Meena")
    announce_for(kiran, "Home")
    page = board_of(meena)
    rename_language(kiran, "Odia", "Oriya")
    expect meena.send(preparing(page, "Odia", "Home", true)) fails e
      and e.message.starts_with("Odia has been renamed since you saw it")

    prepare(meena, "Oriya", "Home")
    expect meena.open_tab("/languages/{odia}").texts(css(".stats dd")) == ["0 of 8", "—", "0 of 18"]
    expect rename_language(kiran, "Oriya", "Odia") fails e
      and e.message.starts_with("Oriya has new wording prepared, so only")
    expect delete_language(kiran, "Oriya") fails e and e.kind is :forbidden

    prepare(meena, "Oriya", "Home", is_ready: false)
    rename_language(kiran, "Oriya", "Odia")
    expect delete_language(kiran, "Odia") fails e and e.kind is :forbidden
    delete_language(priya, "Odia")
  })
}

test "a deleted screen, a deleted language and a cleared board leave no change or mark behind" {
  play(() => {
    Team { priya, kiran, meena } = sample_team(meena_leads: "Tamil")
    before = board_of(kiran)
    _ = add_screen(kiran, "Wallet")
    announce_for(kiran, "Wallet")
    prepare(meena, "Tamil", "Wallet")
    (page, sizes) = (board_of(meena), history_sizes(kiran))
    delete_screen(kiran, "Wallet")
    _ = add_screen(kiran, "Wallet")
    expect meena.send(preparing(page, "Tamil", "Wallet", true)) fails e
      and e.message == "That screen has been deleted."
    expect Board { ..board_of(kiran), screens: before.screens } == before
    expect history_sizes(kiran) == sizes

    announce_for(kiran, "Wallet")
    for language in ["Hindi", "Tamil"] { prepare(priya, language, "Wallet") }
    delete_language(priya, "Tamil")
    expect stored_rows("prepared").size == 1
    priya.send(Server.setup.clear(Seen.of(board_of(priya))))
    expect stored_rows("prepared").is_empty() and stored_rows("waiting").is_empty()
  })
}

// ## Calling off

test "calling off discards a change's marks, and one that's announced again is another"
    with test_tabs {
  set_time_limit(2m)
  play(() => {
    Team { kiran, meena, .. } = sample_team(meena_leads: "Tamil")
    (before, tamil) = (board_of(meena), language_named(kiran, "Tamil").id)
    announce_for(kiran, "Cart")
    prepare(meena, "Tamil", "Cart")
    (first, sizes) = (board_of(meena), history_sizes(kiran))
    expect meena.send(calling_off(first, "Cart")) fails e and e.kind is :forbidden
    expect not meena.open_tab("/changes").is_visible("Call off the change to Cart")

    tab = kiran.open_tab("/changes")
    tab.click("Call off the change to Cart")
    tab.click("Call it off")
    expect tab.is_visible("No changes are waiting.") and board_of(kiran) == before
    expect entries_since(kiran, sizes) == [0, 0, 1, 0, 0, 0]
    expect history_of(kiran, tamil)[0] == "Kiran called off the new wording of Cart"

    announce_for(kiran, "Cart")
    expect warnings(kiran)[2] == "1 at risk"
    prepare(meena, "Tamil", "Cart")
    second = board_of(kiran)
    gone = "That change to “Cart” has since been shipped or called off."
    for is_ready in [true, false] {
      expect meena.send(preparing(first, "Tamil", "Cart", is_ready)) fails e
        and e.message == "{gone} {replaced("Cart")} Nothing was saved."
    }

    for request in [calling_off(first, "Cart"), shipping_of(first, ["Cart"])] {
      expect kiran.send(request) fails e and e.message == "{gone} Nothing was saved."
    }

    expect board_of(kiran) == second
    meena.send(marking(before, tamil, [screen_named(meena, "Cart").id], false))
    expect language_named(kiran, "Tamil").ready.size == 14
  })
}

// ## The forecast

// The changes and marks that the ticket's fourth case begins with.
fn three_changes() -> Team {
  people = sample_team(meena_leads: "Tamil")
  for screen in ["UPI payment", "Track order", "Help chat"] { announce_for(people.kiran, screen) }
  prepare(people.meena, "Tamil", "UPI payment")
  prepare(people.priya, "Marathi", "Track order")
  people
}

test "a team member picks a change with the keyboard, and sees its forecast" with test_tabs {
  play(() => {
    Team { kiran, meena, .. } = sample_team(meena_leads: "Tamil")
    for screen in ["Home", "Cart"] { announce_for(kiran, screen) }
    tab = meena.open_tab("/changes")
    expect tab.is_visible("Pick one or more changes to see what shipping them would do.")
    tab.focus("Pick Home")
    for key in ["tab", "space"] { tab.press(key) }
    expect forecast_rows(tab)[0]
      == "Hindi | 8 → 4 | 0 → 7 | Search and pay by UPI, Buy with cash on delivery, Use a festival offer, Compare before buying"
    tab.press("space")
    expect forecast_rows(tab).is_empty()
  })
}

test "the forecast is for the picked changes together, and no other" with test_tabs {
  set_time_limit(2m)
  play(() => {
    Team { meena, .. } = three_changes()
    expect shown_in(meena, "Tamil", "UPI payment") == "English"
    expect warnings(meena)[..3] == ["3 at risk", "1 at risk", "2 at risk"]
    expect forecast_rows(open_forecast(meena, ["UPI payment", "Track order"])) == [
      "Hindi | 8 → 4 | 0 → 7 | Search and pay by UPI, Use a festival offer, Track an order, Ask about a late order",
      "Marathi | 2 → 2 | 10 → 12 | ",
      "Tamil | 4 → 4 | 7 → 6 | Track an order, Ask about a late order",
      "Bengali | 0 → 0 | 17 → 17 | ",
      "Konkani | 1 → 1 | 23 → 21 | ",
      "Odia | 0 → 0 | 0 → 0 | ",
    ]
  })
}

// ## Shipping

test "a manager ships a change that some have prepared, and the board is as it was forecast"
    with test_tabs {
  set_time_limit(2m)
  play(() => {
    Team { priya, kiran, meena } = sample_team(meena_leads: "Tamil")
    announce_for(kiran, "Cart", note: "Adds a coupon box")
    prepare(meena, "Tamil", "Cart")
    prepare(priya, "Hindi", "Cart")
    expect ship_now(meena, ["Cart"]) fails e and e.kind is :forbidden
    expect not open_forecast(meena, ["Cart"]).is_visible("Ship 1 change")

    (tab, sizes) = (open_forecast(kiran, ["Cart"]), history_sizes(kiran))
    expect forecast_rows(tab) == [
      "Hindi | 8 → 8 | 0 → 0 | ",
      "Marathi | 2 → 2 | 10 → 15 | ",
      "Tamil | 4 → 4 | 7 → 7 | ",
      "Bengali | 0 → 0 | 17 → 20 | ",
      "Konkani | 1 → 1 | 23 → 26 | ",
      "Odia | 0 → 0 | 0 → 0 | ",
    ]
    tab.click("Ship 1 change")
    tab.click("Ship")
    expect tab.is_visible("Shipped 1 change.") and tab.is_visible("No changes are waiting.")
    expect figures(kiran) == [
      "8 · 0 switches · 18 of 18 screens ready",
      "2 · 15 switches · 12 of 18 screens ready",
      "4 · 7 switches · 15 of 18 screens ready",
      "0 · 20 switches · 9 of 18 screens ready",
      "1 · 26 switches · 7 of 18 screens ready",
      "0 · 0 of 18 screens ready",
    ]
    expect ["Marathi", "Konkani"].map(it => shown_in(kiran, it, "Cart")) == ["Hindi", "English"]
    expect entries_since(kiran, sizes) == [1, 1, 1, 1, 1, 0]
    expect ["Hindi", "Marathi"].map(it => history_of(kiran, language_named(kiran, it).id)[0]) == [
      "Kiran shipped new wording. Cart is now ready",
      "Kiran shipped new wording. Cart is out of date",
    ]
  })
}

test "changes ship together, with one entry wherever one was ready or prepared" with test_tabs {
  set_time_limit(2m)
  play(() => {
    Team { kiran, .. } = three_changes()
    sizes = history_sizes(kiran)

    // One that's named twice ships once.
    ship_now(kiran, ["UPI payment", "Track order", "UPI payment"])
    expect figures(kiran) == [
      "4 · 7 switches · 16 of 18 screens ready",
      "2 · 12 switches · 12 of 18 screens ready",
      "4 · 6 switches · 15 of 18 screens ready",
      "0 · 17 switches · 10 of 18 screens ready",
      "1 · 21 switches · 8 of 18 screens ready",
      "0 · 0 of 18 screens ready",
    ]
    expect entries_since(kiran, sizes) == [1, 1, 1, 0, 0, 0]
    expect ["Hindi", "Tamil"].map(it => history_of(kiran, language_named(kiran, it).id)[0]) == [
      "Kiran shipped new wording. UPI payment and Track order are out of date",
      "Kiran shipped new wording. UPI payment is now ready. Track order is out of date",
    ]
    tab = kiran.open_tab("/changes")
    expect tab.texts(css(".change h2, .at-risk")) == ["Help chat", "At risk in Hindi and Tamil"]
  })
}

test "a manager announces and ships with only a keyboard" with test_tabs {
  set_time_limit(2m)
  play(() => {
    Team { kiran, .. } = sample_team(meena_leads: "Tamil")
    tab = kiran.open_tab("/changes")
    for (field, typed) in [("Screen", "car"), ("What's changing", "Adds a coupon box")] {
      tab.type(field, typed)
      tab.press("enter")
    }

    expect tab.is_focused("Screen")
    for key in ["tab", "tab", "tab", "space", "tab", "tab", "tab", "enter"] { tab.press(key) }
    tab.focus("Ship")
    tab.press("enter")
    expect tab.is_visible("Shipped 1 change.")
  })
}

test "changes ship all or none, and once, even if the server crashes or its disk fails" {
  set_time_limit(3m)
  play(() => {
    Team { kiran, .. } = three_changes()
    (before, sizes) = (board_of(kiran), history_sizes(kiran))
    request = shipping_of(before, ["UPI payment", "Track order"])
    same_call = kiran.with_header("idempotency-key", "k1")
    _ = simulate(() => same_call.post_call(request))
    meanwhile = board_of(kiran)
    same_call.send(request)
    expect meanwhile == before or meanwhile == board_of(kiran)
    expect board_of(kiran).waiting.size == 1 and entries_since(kiran, sizes) == [1, 1, 1, 0, 0, 0]
  })
}

test "of a shipping, a tick of the old wording and a mark of the new that race, no mark is misread" {
  play(() => {
    kiran = new_member("Kiran", :manager)
    (tamil, cart) = (add_language(kiran, "Tamil"), add_screen(kiran, "Cart"))
    (meena, arun) = (new_lead("meena", tamil), new_lead("arun", tamil))
    announce_for(kiran, "Cart")
    page = board_of(kiran)
    replies = race([
      kiran.new_call(shipping_of(page, ["Cart"])),
      meena.new_call(marking(page, tamil, [cart], true)),
      arun.new_call(preparing(page, "Tamil", "Cart", true)),
    ])
    (now, language) = (board_of(kiran), language_named(kiran, "Tamil"))
    expect (statuses(replies), language.ready.size, language.prepared.size)
      == if now.waiting.is_empty() { ([200, 400, 400], 0, 0) } else { ([400, 200, 200], 1, 1) }
  })
}

// ## Out of date

test "a screen is out of date where shipping took it away, until it's next ready" with test_tabs {
  set_time_limit(6m)
  play(() => {
    Team { priya, kiran, meena } = sample_team(meena_leads: "Tamil")
    announce_for(kiran, "Cart", note: "Adds a coupon box")
    prepare(meena, "Tamil", "Cart")
    prepare(priya, "Hindi", "Cart")
    ship_now(kiran, ["Cart"])
    (count, label) = ("1 out of date", "Out of date Adds a coupon box")
    expect warnings(kiran) == ["", count, "", count, count, ""]
    expect labels(kiran) == ["", label, "", label, label, ""]

    // Taking away a mark that isn't there doesn't take the label.
    mark(priya, language_named(priya, "Marathi").id, [screen_named(priya, "Cart").id], false)
    tab = open_language(priya, "Marathi")
    expect tab.texts(css(".ranking h3, .out-of-date"))[..3] == ["Help chat", "Cart", label]
    for target in ["Checklist", "Cart is ready"] { tab.click(target) }
    expect tab.count(css(".out-of-date")) == 0 and tab.texts(css(".stats dd"))[1] == "10"
    expect shown_in(kiran, "Konkani", "Cart") == "Marathi"
    expect figures(kiran)[4] == "1 · 25 switches · 7 of 18 screens ready"

    tab.click("Cart is ready")
    expect not tab.is_checked("Cart is ready") and labels(kiran) == ["", "", "", label, label, ""]

    reword(kiran, "Cart", note: "Shows the delivery fee")
    latest = "Out of date Shows the delivery fee"
    expect labels(kiran) == [latest, "", latest, latest, latest, ""]

    announce_for(kiran, "Cart")
    prepare(meena, "Tamil", "Cart")
    expect labels(kiran)[2] == latest
    ship_now(kiran, ["Cart"])
    expect warnings(kiran) == [count, "", "", count, count, ""]
  })
}

test "changes, marks, labels and entries outlast a crash, and a screen's new name" with test_tabs {
  set_time_limit(2m)
  play(() => {
    Team { priya, kiran, .. } = three_changes()
    ship_now(kiran, ["UPI payment", "Track order"])
    prepare(priya, "Konkani", "Help chat")
    before = board_of(kiran)
    histories = before.languages.map(it => kiran.send(Server.history.page(it.id, "")))
    kill()
    start([])
    expect board_of(kiran) == before
    expect before.languages.map(it => kiran.send(Server.history.page(it.id, ""))) == histories

    rename_screen(kiran, "Help chat", "Support")
    rename_screen(kiran, "Track order", "Where's my order?")
    expect Board { ..board_of(kiran), screens: before.screens } == before
    expect kiran.open_tab("/changes").texts(css(".change h2")) == ["Support"]
    expect warnings(kiran)
      == ["1 at risk, 2 out of date", "1 out of date", "1 at risk, 1 out of date", "", "", ""]
  })
}

test "a deleted screen, a deleted language and a cleared board leave no label behind" {
  play(() => {
    Team { priya, kiran, .. } = sample_team(meena_leads: "Tamil")
    mark(priya, language_named(priya, "Hindi").id, [add_screen(kiran, "Wallet")], true)
    for screen in ["Wallet", "Cart"] { reword(kiran, screen) }
    expect ["wordings", "out_of_date"].map(it => stored_rows(it).size) == [2, 6]
    delete_screen(kiran, "Wallet")
    delete_language(priya, "Tamil")
    expect ["wordings", "out_of_date"].map(it => stored_rows(it).size) == [1, 4]
    priya.send(Server.setup.clear(Seen.of(board_of(priya))))
    expect ["wordings", "out_of_date"].map(it => stored_rows(it).size) == [0, 0]
  })
}

// ## Moving

test "a moved change keeps its note and its place, and frees the screen that it left" {
  play(() => {
    Team { kiran, .. } = sample_team(meena_leads: "Tamil")
    for (screen, note) in [("Search", Note("One")), ("Cart", "Two"), ("Home", "Three")] {
      announce_for(kiran, screen, note: note)
    }

    move_now(kiran, "Search", "Search results")
    expect waiting(kiran) == ["Search results: One", "Cart: Two", "Home: Three"]
    move_now(kiran, "Search results", "Reviews")
    announce_for(kiran, "Search", note: "Four")
    expect waiting(kiran) == ["Reviews: One", "Cart: Two", "Home: Three", "Search: Four"]

    before = board_of(kiran)
    kill()
    start([])
    expect board_of(kiran) == before
  })
}

test "only a manager moves a change, and only to another screen that's there and has none" {
  play(() => {
    Team { kiran, meena, .. } = sample_team(meena_leads: "Tamil")
    for screen in ["Cart", "Home"] { announce_for(kiran, screen) }
    _ = add_screen(kiran, "Wallet")
    page = board_of(kiran)
    delete_screen(kiran, "Wallet")
    for (to, reason) in [
      ("Home", "“Home” already has a change waiting. Ship it or call it off first."),
      ("Cart", "That change is already for “Cart”. Pick another screen."),
      ("Wallet", "That screen has been deleted."),
    ] {
      expect kiran.send(moving(page, "Cart", to)) fails e and e.message == reason
    }

    request = moving(page, "Cart", "Reviews")
    expect [meena, anonymous()].map(it => it.post_call(request).status()) == [403, 401]
    expect board_of(kiran).waiting == page.waiting
  })
}

test "a change isn't moved while a language has it prepared, even by that language's lead" {
  play(() => {
    Team { priya, kiran, meena } = sample_team(meena_leads: "Tamil")
    for screen in ["Cart", "Home"] { announce_for(kiran, screen) }
    prepare(meena, "Tamil", "Cart")
    prepare(priya, "Hindi", "Cart")
    (before, sizes) = (board_of(kiran), history_sizes(kiran))
    for manager in [copy kiran, copy priya] {
      expect move_now(manager, "Cart", "Reviews") fails e
        and e.message.starts_with(
          "That change has been prepared for “Cart” in Hindi and Tamil, so it can't be moved."
        )
    }

    expect board_of(kiran) == before and history_sizes(kiran) == sizes

    // Another change's marks are no hindrance, and nor are marks that have been taken back.
    move_now(kiran, "Home", "Search")
    for language in ["Hindi", "Tamil"] { prepare(priya, language, "Cart", is_ready: false) }
    move_now(kiran, "Cart", "Reviews")
    expect waiting(kiran) == ["Reviews: Reworded", "Search: Reworded"]
  })
}

test "of two moves and an announcement that race for one screen, one wins and no change is lost" {
  play(() => {
    (kiran, priya) = (new_member("Kiran", :manager), new_member("Priya", :admin))
    screen_ids = [Name("Cart"), "Home", "Search"].map(name => add_screen(kiran, name))
    announce_for(kiran, "Cart", note: "One")
    announce_for(kiran, "Home", note: "Two")
    page = board_of(kiran)
    replies = race([
      kiran.new_call(moving(page, "Cart", "Search")),
      priya.new_call(moving(page, "Home", "Search")),
      priya.new_call(Server.changes.announce(screen_ids[2], "Three")),
    ])
    expected: List<Text> = match statuses(replies) {
      [200, 400, 400] => ["Search: One", "Home: Two"]
      [400, 200, 400] => ["Cart: One", "Search: Two"]
      [400, 400, 200] => ["Cart: One", "Home: Two", "Search: Three"]
      else => panic("just one should win")
    }

    expect waiting(kiran) == expected
  })
}

test "of two moves and a mark that race for one change, one wins" {
  play(() => {
    (kiran, priya) = (new_member("Kiran", :manager), new_member("Priya", :admin))
    for name in [Name("Cart"), "Home", "Search"] { _ = add_screen(kiran, name) }
    tamil = add_language(kiran, "Tamil")
    meena = new_lead("meena", tamil)
    announce_for(kiran, "Cart")
    page = board_of(kiran)
    replies = race([
      kiran.new_call(moving(page, "Cart", "Home")),
      priya.new_call(moving(page, "Cart", "Search")),
      meena.new_call(preparing(page, "Tamil", "Cart", true)),
    ])
    (screen, marks) = match statuses(replies) {
      [200, 400, 400] => ("Home", 0)
      [400, 200, 400] => ("Search", 0)
      [400, 400, 200] => ("Cart", 1)
      else => panic("just one should win")
    }

    expect waiting(kiran) == ["{screen}: Reworded"]
    expect language_named(kiran, "Tamil").prepared.size == marks
  })
}

// ## Moving, on the page

test "the warnings and the checklists follow a move, and shoppers see what they did"
    with test_tabs {
  set_time_limit(2m)
  play(() => {
    Team { kiran, meena, .. } = sample_team(meena_leads: "Tamil")
    (before, sizes, note) =
      (board_of(kiran), history_sizes(kiran), Note("Says which bank apps are down"))
    announce_for(kiran, "Payment options", note: note)
    (tab, checklist) = (kiran.open_tab("/changes"), open_checklist(meena, "Tamil"))
    expect tab.texts(css(".at-risk")) == ["At risk in Hindi, Tamil, and Bengali"]

    move_on(tab, "Payment options", "UPI payment")
    expect tab.is_visible("Moved the change to “UPI payment”.") and not tab.is_visible("Move it")
    expect tab.texts(css(".change h2, .note, .at-risk"))
      == ["UPI payment", note, "At risk in Hindi and Marathi"]
    expect becomes_true(
      15s,
      () => checklist.is_visible("New wording of UPI payment is ready: {note}"),
    )
    expect checklist.count(css(".new-wording")) == 1
    expect Board { ..board_of(kiran), waiting: [] } == before and history_sizes(kiran) == sizes
    expect not meena.open_tab("/changes").is_visible("Move the change from UPI payment")
  })
}

test "a moved change is forecast, prepared and shipped for its new screen" with test_tabs {
  set_time_limit(2m)
  play(() => {
    Team { kiran, meena, .. } = sample_team(meena_leads: "Tamil")
    announce_for(kiran, "Payment options", note: "Says which bank apps are down")
    tab = open_forecast(kiran, ["Payment options"])
    move_on(tab, "Payment options", "UPI payment")
    expect forecast_rows(tab) == [
      "Hindi | 8 → 6 | 0 → 4 | Search and pay by UPI, Use a festival offer",
      "Marathi | 2 → 2 | 10 → 12 | ",
      "Tamil | 4 → 4 | 7 → 7 | ",
      "Bengali | 0 → 0 | 17 → 17 | ",
      "Konkani | 1 → 1 | 23 → 21 | ",
      "Odia | 0 → 0 | 0 → 0 | ",
    ]
    expect tab.texts(css(".forecast strong")) == ["8 → 6", "0 → 4", "10 → 12", "23 → 21"]

    open_checklist(meena, "Tamil")
      .click("New wording of UPI payment is ready: Says which bank apps are down")
    fresh = open_forecast(kiran, ["UPI payment"])
    for button in ["Ship 1 change", "Ship"] { fresh.click(button) }
    expect figures(kiran)[2] == "6 · 3 switches · 16 of 18 screens ready"
    (languages, upi, options) = (
      board_of(kiran).languages,
      screen_named(kiran, "UPI payment").id,
      screen_named(kiran, "Payment options").id,
    )
    expect languages.filter(it => it.out_of_date.has(upi)).map(it => it.name)
      == ["Hindi", "Marathi"]
    expect languages.filter(it => it.ready.has(options)).map(it => it.name)
      == ["Hindi", "Tamil", "Bengali"]
  })
}

test "a manager moves a change twice with only a keyboard, on a phone" with test_tabs {
  set_time_limit(2m)
  play(() => {
    Team { kiran, .. } = sample_team(meena_leads: "Tamil")
    for screen in ["Search", "Cart"] { announce_for(kiran, screen) }
    tab = kiran.open_tab("/changes")
    tab.resize(320, 640)
    tab.focus("Pick Search")
    tab.press("tab")
    for (typed, screen) in [("resu", "Search results"), ("rev", "Reviews")] {
      tab.press("enter")
      expect tab.is_focused("Move it to") and not tab.overflows_horizontally(css("dialog[open]"))
      tab.type("Move it to", typed)
      for _ in 0..2 { tab.press("enter") }
      wait(2s)
      expect tab.texts(css(".change h2")) == [screen, "Cart"]
      expect tab.is_focused("Move the change from {screen}")
    }

    for key in ["enter", "escape"] { tab.press(key) }
    expect tab.is_focused("Move the change from Reviews")
    expect not tab.overflows_horizontally(css("html"))
  })
}

test "the page says why a screen can't have the change, and lets the manager pick another"
    with test_tabs {
  set_time_limit(2m)
  play(() => {
    Team { priya, kiran, .. } = sample_team(meena_leads: "Tamil")
    for screen in ["Cart", "Home"] { announce_for(kiran, screen) }
    _ = add_screen(kiran, "Wallet")
    tab = kiran.open_tab("/changes")
    move_on(tab, "Cart", "Home")
    expect tab.is_visible("“Home” already has a change waiting. Ship it or call it off first.")
    send_move(tab, "Cart")
    expect tab.is_visible("That change is already for “Cart”. Pick another screen.")

    tab.type("Move it to", "Wall")
    tab.press("enter")
    delete_screen(priya, "Wallet")
    wait(15s)
    tab.click("Move it")
    expect tab.is_visible("That screen has been deleted.")
    wait(2s)
    send_move(tab, "Reviews")
    expect tab.texts(css(".change h2")) == ["Reviews", "Home"]
  })
}

test "a refusal that names the longest screen fits a phone" with test_tabs {
  set_time_limit(2m)
  play(() => {
    (kiran, name) = (new_member("Kiran", :manager), Name.of("W".repeat(60)) else panic("60 fit"))
    _ = add_screen(kiran, name)
    announce_for(kiran, name, note: Note.of("m".repeat(200)) else panic("200 fit"))
    tab = kiran.open_tab("/changes")
    tab.resize(320, 800)
    move_on(tab, name, name)
    expect tab.screen().contains("That change is already for")
    for part in ["html", "dialog[open]"] { expect not tab.overflows_horizontally(css(part)) }
  })
}

test "a moved change outlasts the screen that it left, and leaves labels alone until it ships"
    with test_tabs {
  set_time_limit(3m)
  play(() => {
    Team { kiran, .. } = sample_team(meena_leads: "Tamil")
    reword(kiran, "Cart", note: "Adds a coupon box")
    _ = add_screen(kiran, "Wallet")
    announce_for(kiran, "Wallet", note: "Shows the delivery fee")
    move_now(kiran, "Wallet", "Cart")
    delete_screen(kiran, "Wallet")
    expect kiran.open_tab("/changes").texts(css(".change h2, .at-risk"))
      == ["Cart", "At risk in no language"]
    expect labels(kiran) == List<Text>.filled(5, "Out of date Adds a coupon box") + [""]
    ship_now(kiran, ["Cart"])
    expect labels(kiran) == List<Text>.filled(5, "Out of date Shows the delivery fee") + [""]
  })
}
