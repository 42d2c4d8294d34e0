// The warnings that someone is owed when their page has followed another person's work. The
// figures were worked out by hand from src/sample.stet.
import calls { Edit }
import test_tabs { BrowserTab, css, role }
import server/scenarios { TestClient, wait }
import ../share/board { Note }
import ./helpers/lookups { board_of, language_named, screen_named, waiting }
import ./helpers/pages {
  forecast_rows, history_of, move_on, open_checklist, open_forecast, open_language,
}
import ./helpers/refusals { leave_for, moved_to, press, press_offline, question }
import ./helpers/requests {
  add_screen, announce_for, calling_off, delete_screen, fall_back, marking, move_now, prepare,
  rename_language, reword,
}
import ./helpers/teams { Team, sample_team }
import ./history
import ./main { play }
import ./screens { ScreenDetails }

with scenarios, test_tabs

fn ready_count(person: TestClient, language: Str) -> Int {
  language_named(person, language).ready.size
}

const renamed_telugu =
  "Tamil has been renamed since you saw it, and is now called Telugu. Nothing was saved."

// ## A warning only counts once it's been shown

test "ticks that never reached the server don't use up the warning of new wording" {
  set_time_limit(2m)
  play(() => {
    Team { kiran, meena, .. } = sample_team(meena_leads: "Tamil")
    (tab, box) = (open_checklist(meena, "Tamil"), "UPI payment is ready")
    reword(kiran, "UPI payment")
    wait(15s)
    for _ in 0..2 { press_offline(tab, [box]) }
    expect press(tab, [box])
      == ["The wording of “UPI payment” has changed since you saw it. Nothing was saved."]
    expect ready_count(kiran, "Tamil") == 15
    expect press(tab, [box]).is_empty() and ready_count(kiran, "Tamil") == 16
  })
}

test "a move that never reached the server doesn't use up the warning of someone else's" {
  set_time_limit(2m)
  play(() => {
    Team { priya, kiran, .. } = sample_team(meena_leads: "Tamil")
    announce_for(kiran, "Search")
    tab = kiran.open_tab("/changes")
    tab.click("Move the change from Search")
    tab.type("Move it to", "Home")
    move_now(priya, "Search", "Search results")
    wait(15s)
    press_offline(tab, ["Move it"])
    _ = press(tab, ["Move it"])
    expect tab.is_visible(moved_to("Search results"))
      and waiting(kiran) == ["Search results: Reworded"]
    _ = press(tab, ["Move it"])
    expect waiting(kiran) == ["Home: Reworded"]
  })
}

test "ticks that are made while a rename's warning is on its way are refused too" {
  set_time_limit(2m)
  play(() => {
    Team { priya, meena, .. } = sample_team(meena_leads: "Tamil")
    (tab, tamil) = (open_checklist(meena, "Tamil"), language_named(priya, "Tamil").id)
    boxes: [Str] = ["OTP check is ready", "UPI payment is ready", "Refund status is ready"]
    rename_language(priya, "Tamil", "Telugu")
    wait(15s)
    tab.set_network(:late_reply(2s))
    expect press(tab, boxes) == boxes.map(box => "{box}: {renamed_telugu}")
    expect ready_count(priya, "Telugu") == 15 and boxes.all(box => not tab.is_checked(box))
    expect priya.send(Server.history.page(tamil, "")).entries[0].what == :renamed("Tamil", "Telugu")
    expect press(tab, boxes).is_empty() and ready_count(priya, "Telugu") == 18
  })
}

test "a warning is owed once, whichever of a language's tabs the lead goes to" {
  set_time_limit(2m)
  play(() => {
    Team { priya, meena, .. } = sample_team(meena_leads: "Tamil")
    tab = open_checklist(meena, "Tamil")
    rename_language(priya, "Tamil", "Telugu")
    wait(15s)
    press_offline(tab, ["OTP check is ready"])
    tab.click(role(:tab, "Journeys"))
    expect press(tab, ["Mark ready: OTP check"]) == [renamed_telugu]
    expect press(tab, ["Checklist", "OTP check is ready"]).is_empty()
    expect ready_count(priya, "Telugu") == 16
  })
}

test "what changes while a refusal is on its way gets a warning of its own" {
  set_time_limit(2m)
  play(() => {
    Team { priya, meena, .. } = sample_team(meena_leads: "Tamil")
    tab = open_checklist(meena, "Tamil")
    rename_language(priya, "Tamil", "Tamizh")
    wait(15s)
    tab.set_network(:late_reply(2s))
    tab.click("OTP check is ready")
    rename_language(priya, "Tamizh", "Telugu")
    expect press(tab, [])
      == ["Tamil has been renamed since you saw it, and is now called Tamizh. Nothing was saved."]
    expect press(tab, ["OTP check is ready"]) == [renamed_telugu.replace("Tamil", "Tamizh")]
    expect press(tab, ["OTP check is ready"]).is_empty() and ready_count(priya, "Telugu") == 16
  })
}

test "a lead isn't stopped by their own rename, even one that's still being saved" {
  set_time_limit(2m)
  play(() => {
    priya = sample_team(meena_leads: "Tamil").priya
    tab = priya.open_tab("/languages/{language_named(priya, "Tamil").id}?tab=settings")
    tab.type("Name", "Telugu")
    tab.set_network(each(:ok, :late_reply(2s)))
    expect press(tab, ["Save", "Checklist", "OTP check is ready"]).is_empty()
    expect ready_count(priya, "Telugu") == 16
  })
}

test "a rename that isn't saved holds up no mark" {
  set_time_limit(2m)
  play(() => {
    priya = sample_team(meena_leads: "Tamil").priya
    tab = priya.open_tab("/languages/{language_named(priya, "Tamil").id}?tab=settings")
    tab.type("Name", "Hindi")
    _ = press(tab, ["Save"])
    expect tab.is_visible("Hindi is already on the board.")
    _ = press(tab, ["Checklist", "OTP check is ready"])
    expect ready_count(priya, "Tamil") == 16
  })
}

test "saving a launch date doesn't count as being told of a rename" {
  set_time_limit(2m)
  play(() => {
    priya = sample_team(meena_leads: "Tamil").priya
    tamil = language_named(priya, "Tamil").id
    tab = priya.open_tab("/languages/{tamil}?tab=settings")
    rename_language(priya, "Tamil", "Telugu")
    wait(15s)
    tab.type("Launch date (optional)", "2027-08-15")
    expect press(tab, ["Save"]).is_empty() and tab.is_visible("Saved.")
    expect press(tab, ["Checklist", "OTP check is ready"]) == [renamed_telugu]
  })
}

test "a page that's opened afresh owes no warning, and nor does the name on a fallback's button" {
  set_time_limit(2m)
  play(() => {
    Team { priya, meena, .. } = sample_team(meena_leads: "Tamil")
    (tab, tamil) = (open_checklist(meena, "Tamil"), language_named(priya, "Tamil").id)
    rename_language(priya, "Tamil", "Tamizh")
    wait(15s)
    expect press(tab, ["Board", "Tamizh", "Checklist", "UPI payment is ready"]).is_empty()
    expect tab.texts(css(".stats dd")) == ["6 of 8", "3", "16 of 18"]

    tab.click("Fallback")
    rename_language(priya, "Hindi", "Urdu")
    wait(15s)
    expect press(tab, ["Use Urdu"]).is_empty()
    expect history_of(priya, tamil)[0] == "Meena made Urdu the fallback"
  })
}

// ## One refusal gives every reason

test "a lead is told of a rename and of new wording at once" {
  set_time_limit(2m)
  play(() => {
    Team { priya, kiran, meena } = sample_team(meena_leads: "Tamil")
    (tab, box) = (open_checklist(meena, "Tamil"), "UPI payment is ready")
    reword(kiran, "UPI payment")
    rename_language(priya, "Tamil", "Tamizh")
    wait(15s)
    expect press(tab, [box]) == [
      "Tamil has been renamed since you saw it, and is now called Tamizh. The wording of “UPI payment” has changed since you saw it. Nothing was saved.",
    ]
    expect ready_count(kiran, "Tamizh") == 15
    expect press(tab, [box]).is_empty() and ready_count(kiran, "Tamizh") == 16
  })
}

test "a lead is told of a rename and of a new fallback at once" {
  set_time_limit(2m)
  play(() => {
    Team { priya, meena, .. } = sample_team(meena_leads: "Tamil")
    [tamil, hindi, bengali] = ["Tamil", "Hindi", "Bengali"].map(it => language_named(priya, it).id)
      else panic("there are three")
    tab = meena.open_tab("/languages/{tamil}?tab=fallback")
    fall_back(priya, tamil, hindi)
    rename_language(priya, "Tamil", "Telugu")
    wait(15s)
    expect press(tab, ["Use Bengali"]) == [
      "Tamil has been renamed since you saw it, and is now called Telugu. The fallback has changed since you saw it, and is now Hindi. Nothing was saved.",
    ]
    expect language_named(priya, "Telugu").fallback == hindi
    expect press(tab, ["Use Bengali"]).is_empty()
      and language_named(priya, "Telugu").fallback == bengali
  })
}

test "a lead is told of new wording that was called off and announced again" {
  set_time_limit(2m)
  refund_is_first = each(false, true)
  play(() => {
    Team { kiran, meena, .. } = sample_team(meena_leads: "Tamil")
    announce_for(kiran, "Cart", note: "Adds a coupon box")
    tab = open_checklist(meena, "Tamil")
    kiran.send(calling_off(board_of(kiran), "Cart"))
    wait(each(0s, 15s))
    announce_for(kiran, "Cart", note: "Shows the delivery fee")
    wait(15s)
    if refund_is_first { expect press(tab, ["Refund status is ready"]).is_empty() }

    box = "New wording of Cart is ready: Shows the delivery fee"
    expect press(tab, [box]) == [
      "The new wording for “Cart” has changed since you saw it, and is now “Shows the delivery fee”. Nothing was saved.",
    ]
    expect language_named(kiran, "Tamil").prepared.is_empty()
    expect press(tab, [box]).is_empty() and language_named(kiran, "Tamil").prepared.size == 1
    if not refund_is_first { expect press(tab, ["Refund status is ready"]).is_empty() }
    expect ready_count(kiran, "Tamil") == 16
  })
}

test "a deleted screen is one more reason, and hides no other" {
  play(() => {
    Team { priya, kiran, meena } = sample_team(meena_leads: "Tamil")
    ids = [add_screen(kiran, "Wallet"), screen_named(kiran, "Cart").id]
    (page, tamil) = (board_of(meena), language_named(kiran, "Tamil").id)
    delete_screen(kiran, "Wallet")
    reword(kiran, "Cart")
    rename_language(priya, "Tamil", "Telugu")
    expect meena.send(marking(page, tamil, ids, true)) fails e
      and e.message == renamed_telugu.replace(
        "Nothing",
        "The wording of “Cart” has changed since you saw it. That screen has been deleted. Nothing",
      )
  })
}

test "a screen's first new wording needs no warning, though it came while the page was open" {
  play(() => {
    Team { kiran, meena, .. } = sample_team(meena_leads: "Tamil")
    tab = open_checklist(meena, "Tamil")
    announce_for(kiran, "Cart")
    wait(15s)
    expect press(tab, ["New wording of Cart is ready: Reworded"]).is_empty()
    expect language_named(kiran, "Tamil").prepared.size == 1
  })
}

test "a lead who chooses three fallbacks before the first is saved isn't stopped" {
  set_time_limit(2m)
  play(() => {
    meena = sample_team(meena_leads: "Tamil").meena
    tamil = language_named(meena, "Tamil").id
    tab = meena.open_tab("/languages/{tamil}?tab=fallback")
    tab.set_network(:late_reply(2s))
    expect press(tab, ["Use Hindi", "Use Odia", "Use Bengali"]).is_empty()
    expect meena.send(Server.history.page(tamil, "")).entries[..3].map(it => it.what)
      == [:chose_fallback("Bengali"), :chose_fallback("Odia"), :chose_fallback("Hindi")]
  })
}

// ## Ship and Call off

const shipping_one: [Str] = ["Ship 1 change", "Ship"]
const calling_off_cart: [Str] = ["Call off the change to Cart", "Call it off"]

const cart_marks_changed =
  "The marks for “Cart” have changed since you saw them. Nothing was saved."

fn two_changes() -> Team {
  people = sample_team(meena_leads: "Tamil")
  for screen in ["Cart", "Home"] { announce_for(people.kiran, screen) }
  people
}

// The page follows what has happened, and is then left for this long.
fn call_off_home_after(tab: BrowserTab, pause: Duration) {
  wait(15s)
  leave_for(tab, pause)
  expect press(tab, ["Call off the change to Home", "Call it off"]).is_empty()
}

test "a manager is told of a move before they ship, however long ago it was" {
  set_time_limit(2m)
  pause = each(11m, 24h)
  play(() => {
    Team { priya, kiran, .. } = two_changes()
    (tab, product) = (open_forecast(kiran, ["Cart"]), screen_named(kiran, "Product page").id)
    five: List<Text> = ["Hindi", "Marathi", "Tamil", "Bengali", "Konkani"]
    move_now(priya, "Cart", "Product page")
    call_off_home_after(tab, pause)
    expect press(tab, shipping_one) == [moved_to("Product page")]
    expect board_of(kiran).languages.filter(it => it.ready.has(product)).map(it => it.name) == five
    expect press(tab, shipping_one).is_empty()
    expect board_of(kiran).languages.filter(it => it.out_of_date.has(product)).map(it => it.name)
      == five
  })
}

test "a manager is told that a mark has gone before they ship, however long ago it went" {
  set_time_limit(2m)
  play(() => {
    Team { kiran, meena, .. } = two_changes()
    prepare(meena, "Tamil", "Cart")
    tab = open_forecast(kiran, ["Cart"])
    expect forecast_rows(tab)[2].starts_with("Tamil | 4 → 4 |")
    prepare(meena, "Tamil", "Cart", is_ready: false)
    call_off_home_after(tab, 11m)
    expect press(tab, shipping_one) == [cart_marks_changed]
    expect open_language(meena, "Tamil").texts(css(".stats dd"))[0] == "4 of 8"
    expect press(tab, shipping_one).is_empty()
    expect open_language(meena, "Tamil").texts(css(".stats dd"))[0] == "2 of 8"
  })
}

test "a manager is told of a new mark before they call its change off, however long ago it came" {
  set_time_limit(2m)
  play(() => {
    Team { kiran, meena, .. } = two_changes()
    tab = kiran.open_tab("/changes")
    prepare(meena, "Tamil", "Cart")
    call_off_home_after(tab, 11m)
    expect press(tab, calling_off_cart) == [cart_marks_changed]
    expect language_named(kiran, "Tamil").prepared.size == 1
    expect press(tab, calling_off_cart).is_empty() and waiting(kiran).is_empty()
  })
}

test "one refusal names each picked change, and says what became of it" {
  set_time_limit(2m)
  play(() => {
    Team { priya, kiran, meena } = two_changes()
    for screen in ["Search", "Reviews"] { announce_for(kiran, screen) }
    tab = open_forecast(kiran, ["Reviews", "Search", "Home", "Cart"])
    move_now(priya, "Cart", "Product page")
    for screen in ["Product page", "Home"] { prepare(meena, "Tamil", screen) }
    priya.send(calling_off(board_of(priya), "Search"))
    wait(15s)

    // Picking one again doesn't count as being told.
    for _ in 0..2 { tab.click("Pick Home") }
    expect press(tab, ["Ship 3 changes", "Ship"]) == [
      [
        "The change to “Cart” has been moved since you saw it, and is now for “Product page”.",
        "The marks for “Product page” have changed since you saw them.",
        "The marks for “Home” have changed since you saw them.",
        "That change to “Search” has since been shipped or called off.",
        "Nothing was saved.",
      ].join(" "),
    ]
    expect press(tab, ["Call off the change to Home", "Call it off"]).is_empty()
    expect press(tab, ["Ship 2 changes", "Ship"]).is_empty() and waiting(kiran).is_empty()
  })
}

test "a manager is told that a picked change's screen was deleted before they ship the rest" {
  set_time_limit(2m)
  play(() => {
    Team { priya, kiran, .. } = sample_team(meena_leads: "Tamil")
    _ = add_screen(kiran, "Wallet")
    for screen in ["Wallet", "Cart"] { announce_for(kiran, screen) }
    tab = open_forecast(kiran, ["Wallet", "Cart"])
    delete_screen(priya, "Wallet")
    wait(15s)
    expect press(tab, shipping_one) == ["The screen that you saw that change on has been deleted."]
    expect waiting(kiran) == ["Cart: Reworded"]
    expect press(tab, shipping_one).is_empty() and tab.is_visible("Shipped 1 change.")
  })
}

test "a mark that came before its change was picked is in the forecast, and doesn't stop Ship" {
  set_time_limit(2m)
  is_then_unticked = each(false, true)
  play(() => {
    Team { kiran, meena, .. } = two_changes()
    tab = kiran.open_tab("/changes")
    prepare(meena, "Tamil", "Cart")
    wait(15s)
    tab.click("Pick Cart")
    if is_then_unticked {
      prepare(meena, "Tamil", "Cart", is_ready: false)
      wait(15s)
      expect press(tab, shipping_one) == [cart_marks_changed]
    }

    expect press(tab, shipping_one).is_empty() and waiting(kiran) == ["Home: Reworded"]
  })
}

test "a manager who has been told of a move, and has moved it on, isn't stopped again" {
  set_time_limit(2m)
  last = each(shipping_one, ["Call off the change to Reviews", "Call it off"])
  play(() => {
    Team { priya, kiran, .. } = two_changes()
    tab = open_forecast(kiran, ["Cart"])
    move_now(priya, "Cart", "UPI payment")
    wait(15s)
    move_on(tab, "UPI payment", "Reviews")
    expect tab.is_visible(moved_to("UPI payment"))
    _ = press(tab, ["Move it"])
    expect press(tab, last).is_empty() and waiting(kiran) == ["Home: Reworded"]
  })
}

// ## Deleting a screen

test "a screen isn't deleted with a change that came while the manager was being asked" {
  set_time_limit(2m)
  play(() => {
    Team { priya, kiran, meena } = sample_team(meena_leads: "Tamil")
    _ = add_screen(kiran, "Wallet")
    announce_for(kiran, "Cart", note: "Adds a coupon box")
    tab = kiran.open_tab("/screens")
    tab.click("Delete Wallet")
    move_now(priya, "Cart", "Wallet")
    prepare(meena, "Tamil", "Wallet")
    wait(15s)
    before = board_of(kiran)
    expect press(tab, ["Delete"]) == [
      "“Wallet” now has a change waiting that you weren't asked about: “Adds a coupon box”, prepared in Tamil. Nothing was saved.",
    ]
    expect board_of(kiran) == before

    tab.click("Delete Wallet")
    expect question(tab)
      .ends_with("Its waiting change goes too: “Adds a coupon box”, prepared in Tamil.")
    expect press(tab, ["Delete"]).is_empty() and board_of(kiran).screens.size == 18
    expect waiting(kiran).is_empty() and language_named(kiran, "Tamil").prepared.is_empty()
  })
}

test "a manager is told of a screen's new area before they delete it" {
  set_time_limit(2m)
  play(() => {
    Team { priya, kiran, .. } = sample_team(meena_leads: "Tamil")
    wallet = add_screen(kiran, "Wallet")
    (tab, was) = (kiran.open_tab("/screens"), ScreenDetails { name: "Wallet" })
    edited = ScreenDetails { ..was, area: "Payments" }
    _ = priya.send(Server.screens.update(wallet, Edit.of(was, edited)))
    wait(15s)
    expect press(tab, ["Delete Wallet", "Delete"]) == [
      "“Wallet” has been edited since you saw it, and is now called “Wallet”, in Payments. Nothing was saved.",
    ]
    expect board_of(kiran).screens.size == 19
    expect press(tab, ["Delete Wallet", "Delete"]).is_empty() and board_of(kiran).screens.size == 18
  })
}

test "the longest note fits a phone, in the question and in its refusal" {
  set_time_limit(2m)
  play(() => {
    Team { kiran, meena, .. } = sample_team(meena_leads: "Tamil")
    _ = add_screen(kiran, "Wallet")
    announce_for(kiran, "Wallet", note: Note.of("W".repeat(200)) else panic("200 fit"))
    tab = kiran.open_tab("/screens")
    tab.resize(320, 640)
    tab.click("Delete Wallet")
    expect not tab.overflows_horizontally(css("dialog[open]"))
    prepare(meena, "Tamil", "Wallet")
    tab.click("Delete")
    expect tab.screen().contains("The marks on the change to “Wallet” have changed")
    expect not tab.overflows_horizontally(css("#notices"))
  })
}
