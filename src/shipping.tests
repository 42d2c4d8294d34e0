// The forecast, shipping, and the screens that go out of date by it. Each figure here was worked
// out by hand from src/sample.stet.
import calls { Seen }
import test_tabs { css }
import server/scenarios { kill, start, stored_rows }
import ./helpers/accounts { new_lead, new_member }
import ./helpers/lookups { board_of, entries_since, history_sizes, language_named, screen_named }
import ./helpers/pages {
  figures, forecast_rows, history_of, labels, open_forecast, open_language, shown_in,
  wording_counts,
}
import ./helpers/requests {
  add_language, add_screen, announce_for, delete_language, delete_screen, mark, marking, prepare,
  preparing, race, rename_screen, reword, ship_now, shipping_of, statuses,
}
import ./helpers/teams { Team, sample_team }
import ./main { play }
import ./setup

with scenarios

// Tamil has prepared UPI payment, Marathi has prepared Track order, and nobody has Help chat.
fn three_changes() -> Team {
  people = sample_team(meena_leads: "Tamil")
  for screen in ["UPI payment", "Track order", "Help chat"] { announce_for(people.kiran, screen) }
  prepare(people.meena, "Tamil", "UPI payment")
  prepare(people.priya, "Marathi", "Track order")
  people
}

// ## The forecast

test "a team member picks a change with the keyboard, and sees its forecast" with test_tabs {
  play(() => {
    Team { kiran, meena, .. } = sample_team(meena_leads: "Tamil")
    for screen in ["Home", "Cart"] { announce_for(kiran, screen) }
    tab = meena.open_tab("/changes")
    expect tab.is_visible("Pick one or more changes to see what shipping them would do.")
    tab.focus("Pick Home")
    for key in ["tab", "space"] { tab.press(key) }
    expect forecast_rows(tab)[0]
      == "Hindi | 8 → 4 | 0 → 7 | Search and pay by UPI, Buy with cash on delivery, Use a festival offer, Compare before buying"
    tab.press("space")
    expect forecast_rows(tab).is_empty()
  })
}

test "the forecast is for the picked changes together, and no other" with test_tabs {
  set_time_limit(2m)
  play(() => {
    Team { meena, .. } = three_changes()
    expect shown_in(meena, "Tamil", "UPI payment") == "English"
    expect wording_counts(meena)[..3] == ["3 at risk", "1 at risk", "2 at risk"]
    expect forecast_rows(open_forecast(meena, ["UPI payment", "Track order"])) == [
      "Hindi | 8 → 4 | 0 → 7 | Search and pay by UPI, Use a festival offer, Track an order, Ask about a late order",
      "Marathi | 2 → 2 | 10 → 12 | ",
      "Tamil | 4 → 4 | 7 → 6 | Track an order, Ask about a late order",
      "Bengali | 0 → 0 | 17 → 17 | ",
      "Konkani | 1 → 1 | 23 → 21 | ",
      "Odia | 0 → 0 | 0 → 0 | ",
    ]
  })
}

// ## Shipping

test "a manager ships a change that some have prepared, and the board is as it was forecast"
    with test_tabs {
  set_time_limit(2m)
  play(() => {
    Team { priya, kiran, meena } = sample_team(meena_leads: "Tamil")
    announce_for(kiran, "Cart", note: "Adds a coupon box")
    prepare(meena, "Tamil", "Cart")
    prepare(priya, "Hindi", "Cart")
    expect ship_now(meena, ["Cart"]) fails e and e.kind is :forbidden
    expect not open_forecast(meena, ["Cart"]).is_visible("Ship 1 change")

    (tab, sizes) = (open_forecast(kiran, ["Cart"]), history_sizes(kiran))
    expect forecast_rows(tab) == [
      "Hindi | 8 → 8 | 0 → 0 | ",
      "Marathi | 2 → 2 | 10 → 15 | ",
      "Tamil | 4 → 4 | 7 → 7 | ",
      "Bengali | 0 → 0 | 17 → 20 | ",
      "Konkani | 1 → 1 | 23 → 26 | ",
      "Odia | 0 → 0 | 0 → 0 | ",
    ]
    tab.click("Ship 1 change")
    tab.click("Ship")
    expect tab.is_visible("Shipped 1 change.") and tab.is_visible("No changes are waiting.")
    expect figures(kiran) == [
      "8 · 0 switches · 18 of 18 screens ready",
      "2 · 15 switches · 12 of 18 screens ready",
      "4 · 7 switches · 15 of 18 screens ready",
      "0 · 20 switches · 9 of 18 screens ready",
      "1 · 26 switches · 7 of 18 screens ready",
      "0 · 0 of 18 screens ready",
    ]
    expect ["Marathi", "Konkani"].map(it => shown_in(kiran, it, "Cart")) == ["Hindi", "English"]
    expect entries_since(kiran, sizes) == [1, 1, 1, 1, 1, 0]
    expect ["Hindi", "Marathi"].map(it => history_of(kiran, language_named(kiran, it).id)[0]) == [
      "Kiran shipped new wording. Cart is now ready",
      "Kiran shipped new wording. Cart is out of date",
    ]
  })
}

test "changes ship together, with one entry wherever one was ready or prepared" with test_tabs {
  set_time_limit(2m)
  play(() => {
    Team { kiran, .. } = three_changes()
    sizes = history_sizes(kiran)

    // One that's named twice ships once.
    ship_now(kiran, ["UPI payment", "Track order", "UPI payment"])
    expect figures(kiran) == [
      "4 · 7 switches · 16 of 18 screens ready",
      "2 · 12 switches · 12 of 18 screens ready",
      "4 · 6 switches · 15 of 18 screens ready",
      "0 · 17 switches · 10 of 18 screens ready",
      "1 · 21 switches · 8 of 18 screens ready",
      "0 · 0 of 18 screens ready",
    ]
    expect entries_since(kiran, sizes) == [1, 1, 1, 0, 0, 0]
    expect ["Hindi", "Tamil"].map(it => history_of(kiran, language_named(kiran, it).id)[0]) == [
      "Kiran shipped new wording. UPI payment and Track order are out of date",
      "Kiran shipped new wording. UPI payment is now ready. Track order is out of date",
    ]
    tab = kiran.open_tab("/changes")
    expect tab.texts(css(".change h2, .at-risk")) == ["Help chat", "At risk in Hindi and Tamil"]
  })
}

test "a manager announces and ships with only a keyboard" with test_tabs {
  set_time_limit(2m)
  play(() => {
    Team { kiran, .. } = sample_team(meena_leads: "Tamil")
    tab = kiran.open_tab("/changes")
    for (field, typed) in [("Screen", "car"), ("What's changing", "Adds a coupon box")] {
      tab.type(field, typed)
      tab.press("enter")
    }

    expect tab.is_focused("Screen")
    for key in ["tab", "tab", "tab", "space", "tab", "tab", "tab", "enter"] { tab.press(key) }
    tab.focus("Ship")
    tab.press("enter")
    expect tab.is_visible("Shipped 1 change.")
  })
}

test "changes ship all or none, and once, even if the server crashes or its disk fails" {
  set_time_limit(3m)
  play(() => {
    Team { kiran, .. } = three_changes()
    (before, sizes) = (board_of(kiran), history_sizes(kiran))
    request = shipping_of(before, ["UPI payment", "Track order"])
    same_call = kiran.with_header("idempotency-key", "k1")
    _ = simulate(() => same_call.post_call(request))
    meanwhile = board_of(kiran)
    same_call.send(request)
    expect meanwhile == before or meanwhile == board_of(kiran)
    expect board_of(kiran).waiting.size == 1 and entries_since(kiran, sizes) == [1, 1, 1, 0, 0, 0]
  })
}

test "of a shipping, a tick of the old wording and a mark of the new that race, no mark is misread" {
  play(() => {
    kiran = new_member("Kiran", :manager)
    (tamil, cart) = (add_language(kiran, "Tamil"), add_screen(kiran, "Cart"))
    (meena, arun) = (new_lead("meena", tamil), new_lead("arun", tamil))
    announce_for(kiran, "Cart")
    page = board_of(kiran)
    replies = race([
      kiran.new_call(shipping_of(page, ["Cart"])),
      meena.new_call(marking(page, tamil, [cart], true)),
      arun.new_call(preparing(page, "Tamil", "Cart", true)),
    ])
    (now, language) = (board_of(kiran), language_named(kiran, "Tamil"))
    expect (statuses(replies), language.ready.size, language.prepared.size)
      == if now.waiting.is_empty() { ([200, 400, 400], 0, 0) } else { ([400, 200, 200], 1, 1) }
  })
}

// ## Out of date

test "a screen is out of date where shipping took it away, until it's next ready" with test_tabs {
  set_time_limit(6m)
  play(() => {
    Team { priya, kiran, meena } = sample_team(meena_leads: "Tamil")
    announce_for(kiran, "Cart", note: "Adds a coupon box")
    prepare(meena, "Tamil", "Cart")
    prepare(priya, "Hindi", "Cart")
    ship_now(kiran, ["Cart"])
    (count, label) = ("1 out of date", "Out of date Adds a coupon box")
    expect wording_counts(kiran) == ["", count, "", count, count, ""]
    expect labels(kiran) == ["", label, "", label, label, ""]

    // Taking away a mark that isn't there doesn't take the label.
    mark(priya, language_named(priya, "Marathi").id, [screen_named(priya, "Cart").id], false)
    tab = open_language(priya, "Marathi")
    expect tab.texts(css(".ranking h3, .out-of-date"))[..3] == ["Help chat", "Cart", label]
    for target in ["Checklist", "Cart is ready"] { tab.click(target) }
    expect tab.count(css(".out-of-date")) == 0 and tab.texts(css(".stats dd"))[1] == "10"
    expect shown_in(kiran, "Konkani", "Cart") == "Marathi"
    expect figures(kiran)[4] == "1 · 25 switches · 7 of 18 screens ready"

    tab.click("Cart is ready")
    expect not tab.is_checked("Cart is ready") and labels(kiran) == ["", "", "", label, label, ""]

    reword(kiran, "Cart", note: "Shows the delivery fee")
    latest = "Out of date Shows the delivery fee"
    expect labels(kiran) == [latest, "", latest, latest, latest, ""]

    announce_for(kiran, "Cart")
    prepare(meena, "Tamil", "Cart")
    expect labels(kiran)[2] == latest
    ship_now(kiran, ["Cart"])
    expect wording_counts(kiran) == [count, "", "", count, count, ""]
  })
}

test "changes, marks, labels and entries outlast a crash, and a screen's new name" with test_tabs {
  set_time_limit(2m)
  play(() => {
    Team { priya, kiran, .. } = three_changes()
    ship_now(kiran, ["UPI payment", "Track order"])
    prepare(priya, "Konkani", "Help chat")
    before = board_of(kiran)
    histories = before.languages.map(it => kiran.send(Server.history.page(it.id, "")))
    kill()
    start([])
    expect board_of(kiran) == before
    expect before.languages.map(it => kiran.send(Server.history.page(it.id, ""))) == histories

    rename_screen(kiran, "Help chat", "Support")
    rename_screen(kiran, "Track order", "Where's my order?")
    expect Board { ..board_of(kiran), screens: before.screens } == before
    expect kiran.open_tab("/changes").texts(css(".change h2")) == ["Support"]
    expect wording_counts(kiran)
      == ["1 at risk, 2 out of date", "1 out of date", "1 at risk, 1 out of date", "", "", ""]
  })
}

test "a deleted screen, a deleted language and a cleared board leave no label behind" {
  play(() => {
    Team { priya, kiran, .. } = sample_team(meena_leads: "Tamil")
    mark(priya, language_named(priya, "Hindi").id, [add_screen(kiran, "Wallet")], true)
    for screen in ["Wallet", "Cart"] { reword(kiran, screen) }
    expect ["wordings", "out_of_date"].map(it => stored_rows(it).size) == [2, 6]
    delete_screen(kiran, "Wallet")
    delete_language(priya, "Tamil")
    expect ["wordings", "out_of_date"].map(it => stored_rows(it).size) == [1, 4]
    priya.send(Server.setup.clear(Seen.of(board_of(priya))))
    expect ["wordings", "out_of_date"].map(it => stored_rows(it).size) == [0, 0]
  })
}
