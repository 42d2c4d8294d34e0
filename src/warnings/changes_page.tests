// The warnings that a manager is owed before a change is moved, shipped or called off. The figures
// were worked out by hand from src/sample.stet.
import test_tabs { BrowserTab, css }
import server/scenarios { becomes_true, wait }
import ../helpers/lookups { board_of, language_named, screen_named, waiting }
import ../helpers/pages { forecast_rows, move_on, open_forecast, open_language, send_move }
import ../helpers/refusals { leave_for, moved_to, press, press_offline, replaced }
import ../helpers/requests {
  add_screen, announce_for, calling_off, delete_screen, mark, move_now, moving, prepare, preparing,
  ship_now, shipping_of,
}
import ../helpers/teams { Team, sample_team }
import ../main { play }

with scenarios, test_tabs

// ## Move

type Meanwhile = moved | moved_back | called_off | announced_again | shipped | screen_deleted

test "a change isn't moved if it has been moved, called off or shipped since the manager saw it" {
  meanwhile = each(Meanwhile.all)
  play(() => {
    Team { priya, kiran, .. } = sample_team(meena_leads: "Tamil")
    from = if meanwhile is :screen_deleted { "Wallet" } else { "Search" }
    _ = add_screen(kiran, "Wallet")
    announce_for(kiran, from)
    page = board_of(kiran)
    match meanwhile {
      :moved | :moved_back => move_now(priya, from, "Search results")
      :called_off | :announced_again => priya.send(calling_off(page, from))
      :shipped => ship_now(priya, [from])
      :screen_deleted => delete_screen(priya, from)
    }

    if meanwhile is :moved_back { move_now(priya, "Search results", from) }
    if meanwhile is :announced_again { announce_for(priya, from) }
    now = board_of(kiran)
    reason: Text = match meanwhile {
      :moved => moved_to("Search results")
      :moved_back => moved_to("Search")
      :screen_deleted => "The screen that you saw that change on has been deleted."
      else => "That change to “Search” has since been shipped or called off. Nothing was saved."
    }

    expect kiran.send(moving(page, from, "Home")) fails e and e.message == reason
    expect board_of(kiran) == now
  })
}

test "a manager whose page has just followed a move is told of it, and can then go on" {
  set_time_limit(2m)
  is_already_open = each(false, true)
  play(() => {
    Team { priya, kiran, .. } = sample_team(meena_leads: "Tamil")
    announce_for(kiran, "Search")
    tab = kiran.open_tab("/changes")
    if is_already_open { tab.click("Move the change from Search") }
    move_now(priya, "Search", "Search results")
    wait(15s)
    if not is_already_open { tab.click("Move the change from Search results") }
    send_move(tab, "Home")
    expect tab.is_visible(moved_to("Search results"))
      and waiting(kiran) == ["Search results: Reworded"]
    tab.click("Move it")
    expect waiting(kiran) == ["Home: Reworded"]
  })
}

test "a manager is told if a change stops waiting while they're moving it" {
  set_time_limit(2m)
  play(() => {
    Team { priya, kiran, .. } = sample_team(meena_leads: "Tamil")
    announce_for(kiran, "Search")
    tab = kiran.open_tab("/changes")
    tab.click("Move the change from Search")
    page = board_of(priya)
    priya.send(
      if each(false, true) { shipping_of(page, ["Search"]) } else { calling_off(page, "Search") }
    )
    wait(15s)
    send_move(tab, "Home")
    expect tab.is_visible(
      "That change to “Search” has since been shipped or called off. Nothing was saved."
    )
    expect waiting(kiran).is_empty()
  })
}

test "a move is made once, and known as the manager's own, on a bad network" {
  set_time_limit(2m)
  closes_early = each(false, true)
  play(() => {
    Team { kiran, .. } = sample_team(meena_leads: "Tamil")
    announce_for(kiran, "Search")
    tab = kiran.open_tab("/changes")
    tab.set_network(each(:lost_reply(1), :late_request(5s)))
    tab.click("Move the change from Search")
    tab.type("Move it to", "Reviews")
    tab.click("Move it")
    if closes_early and tab.is_visible("Move it") { tab.press("escape") }
    tab.set_network(:ok)
    wait(30s)
    expect board_of(kiran).waiting.map(it => it.moves) == [1] and not tab.is_visible("Move it")
    move_on(tab, "Reviews", "Home")
    expect waiting(kiran) == ["Home: Reworded"]
  })
}

test "a move that never reached the server doesn't use up the warning of someone else's" {
  set_time_limit(2m)
  play(() => {
    Team { priya, kiran, .. } = sample_team(meena_leads: "Tamil")
    announce_for(kiran, "Search")
    tab = kiran.open_tab("/changes")
    tab.click("Move the change from Search")
    tab.type("Move it to", "Home")
    move_now(priya, "Search", "Search results")
    wait(15s)
    press_offline(tab, ["Move it"])
    _ = press(tab, ["Move it"])
    expect tab.is_visible(moved_to("Search results"))
      and waiting(kiran) == ["Search results: Reworded"]
    _ = press(tab, ["Move it"])
    expect waiting(kiran) == ["Home: Reworded"]
  })
}

// ## For the tests of Ship and Call off

const shipping_one: [Str] = ["Ship 1 change", "Ship"]
const calling_off_cart: [Str] = ["Call off the change to Cart", "Call it off"]

const cart_marks_changed =
  "The marks for “Cart” have changed since you saw them. Nothing was saved."

fn two_changes() -> Team {
  people = sample_team(meena_leads: "Tamil")
  for screen in ["Cart", "Home"] { announce_for(people.kiran, screen) }
  people
}

// The page follows what has happened, and is then left for this long.
fn call_off_home_after(tab: BrowserTab, pause: Duration) {
  wait(15s)
  leave_for(tab, pause)
  expect press(tab, ["Call off the change to Home", "Call it off"]).is_empty()
}

// ## Ship and Call off, after a move

test "a change isn't marked, shipped or called off from the screen that it has left" {
  play(() => {
    Team { priya, kiran, meena } = sample_team(meena_leads: "Tamil")
    announce_for(kiran, "Search")
    page = board_of(kiran)
    move_now(priya, "Search", "Search results")
    var for_lead = moved_to("Search results")
    if each(false, true) {
      announce_for(priya, "Search")
      for_lead = for_lead.replace("Nothing", "{replaced("Search")} Nothing")
    }

    now = board_of(kiran)
    expect meena.send(preparing(page, "Tamil", "Search", true)) fails e and e.message == for_lead
    for request in [calling_off(page, "Search"), shipping_of(page, ["Search"])] {
      expect kiran.send(request) fails e and e.message == moved_to("Search results")
    }

    expect board_of(kiran) == now
  })
}

test "a forecast follows someone else's move, and the next Ship is stopped once" {
  set_time_limit(2m)
  play(() => {
    Team { priya, kiran, .. } = sample_team(meena_leads: "Tamil")
    announce_for(kiran, "Payment options")
    tab = open_forecast(kiran, ["Payment options"])
    move_now(priya, "Payment options", "UPI payment")
    expect becomes_true(15s, () => forecast_rows(tab)[0].starts_with("Hindi | 8 → 6 |"))
    for button in ["Ship 1 change", "Ship"] { tab.click(button) }
    expect tab.screen().contains(moved_to("UPI payment")) and waiting(kiran).size == 1
    wait(2s)
    for button in ["Ship 1 change", "Ship"] { tab.click(button) }
    expect waiting(kiran).is_empty()
  })
}

test "a manager is told of a move before they ship, however long ago it was" {
  set_time_limit(2m)
  pause = each(11m, 24h)
  play(() => {
    Team { priya, kiran, .. } = two_changes()
    (tab, product) = (open_forecast(kiran, ["Cart"]), screen_named(kiran, "Product page").id)
    five: List<Text> = ["Hindi", "Marathi", "Tamil", "Bengali", "Konkani"]
    move_now(priya, "Cart", "Product page")
    call_off_home_after(tab, pause)
    expect press(tab, shipping_one) == [moved_to("Product page")]
    expect board_of(kiran).languages.filter(it => it.ready.has(product)).map(it => it.name) == five
    expect press(tab, shipping_one).is_empty()
    expect board_of(kiran).languages.filter(it => it.out_of_date.has(product)).map(it => it.name)
      == five
  })
}

test "a manager who has been told of a move, and has moved it on, isn't stopped again" {
  set_time_limit(2m)
  last = each(shipping_one, ["Call off the change to Reviews", "Call it off"])
  play(() => {
    Team { priya, kiran, .. } = two_changes()
    tab = open_forecast(kiran, ["Cart"])
    move_now(priya, "Cart", "UPI payment")
    wait(15s)
    move_on(tab, "UPI payment", "Reviews")
    expect tab.is_visible(moved_to("UPI payment"))
    _ = press(tab, ["Move it"])
    expect press(tab, last).is_empty() and waiting(kiran) == ["Home: Reworded"]
  })
}

// ## Ship and Call off, after a mark

test "a change isn't called off if its screen's marks differ from what the manager saw" {
  play(() => {
    Team { kiran, meena, .. } = sample_team(meena_leads: "Tamil")
    announce_for(kiran, "Cart")
    (page, tab) = (board_of(kiran), kiran.open_tab("/changes"))
    if each(false, true) {
      prepare(meena, "Tamil", "Cart")
    } else {
      mark(meena, language_named(meena, "Tamil").id, [screen_named(meena, "Cart").id], false)
    }

    expect kiran.send(calling_off(page, "Cart")) fails e
      and e.message == "The marks for “Cart” have changed since you saw them. Nothing was saved."

    // The page has followed that, but the manager may not have noticed.
    expect becomes_true(15s, () => not tab.texts(css(".at-risk"))[0].contains("Tamil"))
    tab.click("Call off the change to Cart")
    tab.click("Call it off")
    expect tab.screen().contains("The marks for “Cart” have changed since you saw them.")
      and board_of(kiran).waiting.size == 1
  })
}

test "nothing ships from a forecast that's behind" {
  set_time_limit(2m)
  play(() => {
    Team { kiran, meena, .. } = sample_team(meena_leads: "Tamil")
    for screen in ["Home", "Cart"] { announce_for(kiran, screen) }
    prepare(meena, "Tamil", "Cart")
    (page, tab) = (board_of(kiran), open_forecast(kiran, ["Home", "Cart"]))
    prepare(meena, "Tamil", "Cart", is_ready: false)
    now = board_of(kiran)
    expect kiran.send(shipping_of(page, ["Home", "Cart"])) fails e
      and e.message == "The marks for “Cart” have changed since you saw them. Nothing was saved."
    expect kiran.send(shipping_of(page, [])) fails e and e.message == "Pick a change to ship."

    // The page has followed that, but the manager may not have noticed.
    expect becomes_true(15s, () => not tab.screen().contains("Prepared in Tamil"))
    for button in ["Ship 2 changes", "Ship"] { tab.click(button) }
    expect tab.screen().contains("The marks for “Cart” have changed since you saw them.")
      and board_of(kiran) == now
    wait(2s)
    for button in ["Ship 2 changes", "Ship"] { tab.click(button) }
    expect board_of(kiran).waiting.is_empty()
    expect meena.send(preparing(page, "Tamil", "Cart", true)) fails e
      and e.message
        == "That change to “Cart” has since been shipped or called off. Nothing was saved."
  })
}

test "a manager is told that a mark has gone before they ship, however long ago it went" {
  set_time_limit(2m)
  play(() => {
    Team { kiran, meena, .. } = two_changes()
    prepare(meena, "Tamil", "Cart")
    tab = open_forecast(kiran, ["Cart"])
    expect forecast_rows(tab)[2].starts_with("Tamil | 4 → 4 |")
    prepare(meena, "Tamil", "Cart", is_ready: false)
    call_off_home_after(tab, 11m)
    expect press(tab, shipping_one) == [cart_marks_changed]
    expect open_language(meena, "Tamil").texts(css(".stats dd"))[0] == "4 of 8"
    expect press(tab, shipping_one).is_empty()
    expect open_language(meena, "Tamil").texts(css(".stats dd"))[0] == "2 of 8"
  })
}

test "a manager is told of a new mark before they call its change off, however long ago it came" {
  set_time_limit(2m)
  play(() => {
    Team { kiran, meena, .. } = two_changes()
    tab = kiran.open_tab("/changes")
    prepare(meena, "Tamil", "Cart")
    call_off_home_after(tab, 11m)
    expect press(tab, calling_off_cart) == [cart_marks_changed]
    expect language_named(kiran, "Tamil").prepared.size == 1
    expect press(tab, calling_off_cart).is_empty() and waiting(kiran).is_empty()
  })
}

test "a mark that came before its change was picked is in the forecast, and doesn't stop Ship" {
  set_time_limit(2m)
  is_then_unticked = each(false, true)
  play(() => {
    Team { kiran, meena, .. } = two_changes()
    tab = kiran.open_tab("/changes")
    prepare(meena, "Tamil", "Cart")
    wait(15s)
    tab.click("Pick Cart")
    if is_then_unticked {
      prepare(meena, "Tamil", "Cart", is_ready: false)
      wait(15s)
      expect press(tab, shipping_one) == [cart_marks_changed]
    }

    expect press(tab, shipping_one).is_empty() and waiting(kiran) == ["Home: Reworded"]
  })
}

// ## Ship, after a picked change has stopped waiting

test "nothing ships if a picked change is called off while the manager is being asked" {
  set_time_limit(2m)
  play(() => {
    Team { priya, kiran, .. } = sample_team(meena_leads: "Tamil")
    for screen in ["Home", "Cart"] { announce_for(kiran, screen) }
    tab = open_forecast(kiran, ["Home", "Cart"])
    tab.click("Ship 2 changes")
    priya.send(calling_off(board_of(priya), "Cart"))
    now = board_of(priya)
    wait(15s)
    tab.click("Ship")
    expect tab.screen().contains("That change to “Cart” has since been shipped or called off.")
      and board_of(kiran) == now

    // If nothing that was picked is left, the question goes.
    wait(2s)
    tab.click("Ship 1 change")
    priya.send(calling_off(now, "Home"))
    expect becomes_true(15s, () => tab.is_visible("No changes are waiting."))
    expect tab.is_visible("This page changed before you could answer “Ship 1 change?”")
  })
}

test "a manager is told that a picked change's screen was deleted before they ship the rest" {
  set_time_limit(2m)
  play(() => {
    Team { priya, kiran, .. } = sample_team(meena_leads: "Tamil")
    _ = add_screen(kiran, "Wallet")
    for screen in ["Wallet", "Cart"] { announce_for(kiran, screen) }
    tab = open_forecast(kiran, ["Wallet", "Cart"])
    delete_screen(priya, "Wallet")
    wait(15s)
    expect press(tab, shipping_one) == ["The screen that you saw that change on has been deleted."]
    expect waiting(kiran) == ["Cart: Reworded"]
    expect press(tab, shipping_one).is_empty() and tab.is_visible("Shipped 1 change.")
  })
}

test "one refusal names each picked change, and says what became of it" {
  set_time_limit(2m)
  play(() => {
    Team { priya, kiran, meena } = two_changes()
    for screen in ["Search", "Reviews"] { announce_for(kiran, screen) }
    tab = open_forecast(kiran, ["Reviews", "Search", "Home", "Cart"])
    move_now(priya, "Cart", "Product page")
    for screen in ["Product page", "Home"] { prepare(meena, "Tamil", screen) }
    priya.send(calling_off(board_of(priya), "Search"))
    wait(15s)

    // Picking one again doesn't count as being told.
    for _ in 0..2 { tab.click("Pick Home") }
    expect press(tab, ["Ship 3 changes", "Ship"]) == [
      [
        "The change to “Cart” has been moved since you saw it, and is now for “Product page”.",
        "The marks for “Product page” have changed since you saw them.",
        "The marks for “Home” have changed since you saw them.",
        "That change to “Search” has since been shipped or called off.",
        "Nothing was saved.",
      ].join(" "),
    ]
    expect press(tab, ["Call off the change to Home", "Call it off"]).is_empty()
    expect press(tab, ["Ship 2 changes", "Ship"]).is_empty() and waiting(kiran).is_empty()
  })
}
