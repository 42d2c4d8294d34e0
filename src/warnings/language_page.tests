// The warnings that a lead is owed before a mark or a fallback is saved. The figures were worked
// out by hand from src/sample.stet.
import test_tabs { css, role }
import server/scenarios { TestClient, becomes_true, wait }
import ../../share/board { Name }
import ../helpers/accounts { appoint, new_lead, signed_in }
import ../helpers/lookups { board_of, language_named, screen_named }
import ../helpers/pages { history_of, open_checklist, open_language }
import ../helpers/refusals { moved_to, press, press_offline }
import ../helpers/requests {
  add_language, add_screen, announce_for, calling_off, delete_screen, fall_back, first_fallback,
  mark, marking, move_now, prepare, race, rename_language, reword, ship_now, winner_of,
}
import ../helpers/teams { Team, sample_team, with_sample }
import ../history { Happening }
import ../main { play }

with scenarios, test_tabs

fn ready_count(person: TestClient, language: Str) -> Int {
  language_named(person, language).ready.size
}

const renamed_telugu =
  "Tamil has been renamed since you saw it, and is now called Telugu. Nothing was saved."

// ## A renamed language

test "a mark or a fallback is refused if a language that it names has been renamed since" {
  play(() => {
    Team { kiran, meena, .. } = sample_team()
    (tamil, odia) = (language_named(kiran, "Tamil").id, language_named(kiran, "Odia").id)
    for id in [tamil, odia] { appoint(kiran, id, "Meena") }
    (page, home) = (board_of(meena), screen_named(meena, "Home").id)
    rename_language(kiran, "Odia", "Oriya")
    name = each(Name("Oriya"), Name("Odia"))
    rename_language(kiran, "Oriya", name)

    renamed = board_of(meena)
    for request in [
      marking(page, odia, [home], true),
      marking(page, odia, [home], false),
      first_fallback(page, tamil, odia),
      first_fallback(page, odia, tamil),
    ] {
      expect meena.send(request) fails e
        and e.message
          == "Odia has been renamed since you saw it, and is now called {name}. Nothing was saved."
    }

    expect board_of(meena) == renamed

    // These don't name Odia.
    meena.send(marking(page, tamil, [home], false))
    meena.send(first_fallback(page, tamil, language_named(kiran, "Hindi").id))
    mark(meena, odia, [home], true)
  })
}

test "a lead whose page has just followed a rename is told of it, and can then go on" {
  set_time_limit(2m)
  (tab_name, control, entry) = each(
    ("checklist", "Home is ready", Happening.marked_ready(["Home"])),
    ("journeys", "Mark ready: Home", Happening.marked_ready(["Home"])),
    ("fallback", "Use Hindi", Happening.chose_fallback("Hindi")),
  )
  play(() => {
    admin = with_sample()
    odia = language_named(admin, "Odia").id
    tab = new_lead("meena", odia).open_tab("/languages/{odia}?tab={tab_name}")
    rename_language(admin, "Odia", "Oriya")
    expect becomes_true(15s, () => tab.texts(css("h1")) == ["Oriya"])
    tab.click(control)
    expect becomes_true(5s, () => tab.screen().contains("Odia has been renamed since you saw it"))
    expect admin.send(Server.history.page(odia, "")).entries[0].what == :renamed("Odia", "Oriya")

    wait(2s)
    tab.click(control)
    wait(2s)
    expect admin.send(Server.history.page(odia, "")).entries[0].what == entry
  })
}

test "a lead isn't stopped by their own rename, even one that's still being saved" {
  set_time_limit(2m)
  play(() => {
    priya = sample_team(meena_leads: "Tamil").priya
    tab = priya.open_tab("/languages/{language_named(priya, "Tamil").id}?tab=settings")
    tab.type("Name", "Telugu")
    tab.set_network(each(:ok, :late_reply(2s)))
    expect press(tab, ["Save", "Checklist", "OTP check is ready"]).is_empty()
    expect ready_count(priya, "Telugu") == 16
  })
}

test "a rename that isn't saved holds up no mark" {
  set_time_limit(2m)
  play(() => {
    priya = sample_team(meena_leads: "Tamil").priya
    tab = priya.open_tab("/languages/{language_named(priya, "Tamil").id}?tab=settings")
    tab.type("Name", "Hindi")
    _ = press(tab, ["Save"])
    expect tab.is_visible("Hindi is already on the board.")
    _ = press(tab, ["Checklist", "OTP check is ready"])
    expect ready_count(priya, "Tamil") == 16
  })
}

test "saving a launch date doesn't count as being told of a rename" {
  set_time_limit(2m)
  play(() => {
    priya = sample_team(meena_leads: "Tamil").priya
    tamil = language_named(priya, "Tamil").id
    tab = priya.open_tab("/languages/{tamil}?tab=settings")
    rename_language(priya, "Tamil", "Telugu")
    wait(15s)
    tab.type("Launch date (optional)", "2027-08-15")
    expect press(tab, ["Save"]).is_empty() and tab.is_visible("Saved.")
    expect press(tab, ["Checklist", "OTP check is ready"]) == [renamed_telugu]
  })
}

test "a page that's opened afresh owes no warning, and nor does the name on a fallback's button" {
  set_time_limit(2m)
  play(() => {
    Team { priya, meena, .. } = sample_team(meena_leads: "Tamil")
    (tab, tamil) = (open_checklist(meena, "Tamil"), language_named(priya, "Tamil").id)
    rename_language(priya, "Tamil", "Tamizh")
    wait(15s)
    expect press(tab, ["Board", "Tamizh", "Checklist", "UPI payment is ready"]).is_empty()
    expect tab.texts(css(".stats dd")) == ["6 of 8", "3", "16 of 18"]

    tab.click("Fallback")
    rename_language(priya, "Hindi", "Urdu")
    wait(15s)
    expect press(tab, ["Use Urdu"]).is_empty()
    expect history_of(priya, tamil)[0] == "Meena made Urdu the fallback"
  })
}

// ## Wording that has been replaced

test "marks are refused whole if one of their screens has been reworded since" {
  play(() => {
    Team { kiran, meena, .. } = sample_team(meena_leads: "Tamil")
    tamil = language_named(kiran, "Tamil").id
    screen_ids = ["Refund status", "OTP check"].map(name => screen_named(kiran, name).id)

    // The second time, the wording that she saw isn't the first.
    for _ in 0..2 {
      page = board_of(meena)
      reword(kiran, "OTP check")
      for is_ready in [true, false] {
        expect meena.send(marking(page, tamil, screen_ids, is_ready)) fails e
          and e.message
            == "The wording of “OTP check” has changed since you saw it. Nothing was saved."
      }

      expect language_named(kiran, "Tamil").ready.size == 15
    }

    behind = board_of(meena)
    for screen in ["Refund status", "OTP check"] { reword(kiran, screen) }
    expect meena.send(marking(behind, tamil, screen_ids, true)) fails e
      and e.message.starts_with("The wording of “Refund status” and “OTP check” has changed")

    mark(meena, tamil, screen_ids, true)
    expect language_named(kiran, "Tamil").ready.size == 17
  })
}

test "a lead whose page has just followed new wording is told of it, and can then go on" {
  set_time_limit(2m)
  (button, marked) = each(("OTP check is ready", 1), ("Mark 2 screens ready", 2))
  play(() => {
    Team { kiran, meena, .. } = sample_team(meena_leads: "Tamil")
    tab = open_language(meena, "Tamil")
    for screen in ["OTP check", "Refund status"] { tab.click("Preview {screen}") }
    if marked == 1 { tab.click("Checklist") }
    reword(kiran, "OTP check")
    wait(15s)
    tab.click(button)
    expect becomes_true(
      5s,
      () => tab.screen().contains("The wording of “OTP check” has changed since"),
    )
    expect language_named(kiran, "Tamil").ready.size == 15

    wait(2s)
    tab.click(button)
    expect becomes_true(5s, () => language_named(kiran, "Tamil").ready.size == 15 + marked)
  })
}

test "an Undo doesn't take away a mark of newer wording" {
  play(() => {
    Team { kiran, meena, .. } = sample_team(meena_leads: "Tamil")
    announce_for(kiran, "OTP check")
    prepare(meena, "Tamil", "OTP check")
    tab = open_language(meena, "Tamil")
    tab.click("Mark ready: OTP check")
    ship_now(kiran, ["OTP check"])
    wait(1s)
    tab.click("Undo")
    expect becomes_true(
      5s,
      () => tab.screen().contains("The wording of “OTP check” has changed since"),
    )
    expect language_named(kiran, "Tamil").ready.size == 16
  })
}

test "a lead is told of new wording that was called off and announced again" {
  set_time_limit(2m)
  refund_is_first = each(false, true)
  play(() => {
    Team { kiran, meena, .. } = sample_team(meena_leads: "Tamil")
    announce_for(kiran, "Cart", note: "Adds a coupon box")
    tab = open_checklist(meena, "Tamil")
    kiran.send(calling_off(board_of(kiran), "Cart"))
    wait(each(0s, 15s))
    announce_for(kiran, "Cart", note: "Shows the delivery fee")
    wait(15s)
    if refund_is_first { expect press(tab, ["Refund status is ready"]).is_empty() }

    box = "New wording of Cart is ready: Shows the delivery fee"
    expect press(tab, [box]) == [
      "The new wording for “Cart” has changed since you saw it, and is now “Shows the delivery fee”. Nothing was saved.",
    ]
    expect language_named(kiran, "Tamil").prepared.is_empty()
    expect press(tab, [box]).is_empty() and language_named(kiran, "Tamil").prepared.size == 1
    if not refund_is_first { expect press(tab, ["Refund status is ready"]).is_empty() }
    expect ready_count(kiran, "Tamil") == 16
  })
}

test "a screen's first new wording needs no warning, though it came while the page was open" {
  play(() => {
    Team { kiran, meena, .. } = sample_team(meena_leads: "Tamil")
    tab = open_checklist(meena, "Tamil")
    announce_for(kiran, "Cart")
    wait(15s)
    expect press(tab, ["New wording of Cart is ready: Reworded"]).is_empty()
    expect language_named(kiran, "Tamil").prepared.size == 1
  })
}

test "a lead whose mark is overtaken by a move is told where the change has gone" {
  play(() => {
    Team { kiran, meena, .. } = sample_team(meena_leads: "Tamil")
    announce_for(kiran, "Search")
    (tab, box) = (open_checklist(meena, "Tamil"), "New wording of Reviews is ready: Reworded")
    tab.set_network(:late_request(20s))
    tab.click("New wording of Search is ready: Reworded")
    tab.set_network(:ok)
    move_now(kiran, "Search", "Reviews")
    expect becomes_true(30s, () => tab.is_visible(box)) and not tab.is_checked(box)
    expect becomes_true(30s, () => tab.screen().contains(moved_to("Reviews")))
    wait(30s)
    expect board_of(kiran).languages.all(it => it.prepared.is_empty())
  })
}

// ## Another fallback

test "of two leads who name different fallbacks at once, the second is told" {
  play(() => {
    admin = signed_in("admin")
    tamil = add_language(admin, "Tamil")
    choices = [add_language(admin, "Hindi"), add_language(admin, "Telugu")]
    (meena, arun, page) = (new_lead("meena", tamil), new_lead("arun", tamil), board_of(admin))
    replies = race([
      meena.new_call(first_fallback(page, tamil, choices[0])),
      arun.new_call(first_fallback(page, tamil, choices[1])),
    ])
    winner = winner_of(replies)
    expect replies[1 - winner].contains("changed since you saw it")
    expect language_named(admin, "Tamil").fallback == choices[winner]
  })
}

test "a lead who chooses three fallbacks before the first is saved isn't stopped" {
  set_time_limit(2m)
  play(() => {
    meena = sample_team(meena_leads: "Tamil").meena
    tamil = language_named(meena, "Tamil").id
    tab = meena.open_tab("/languages/{tamil}?tab=fallback")
    tab.set_network(:late_reply(2s))
    expect press(tab, ["Use Hindi", "Use Odia", "Use Bengali"]).is_empty()
    expect meena.send(Server.history.page(tamil, "")).entries[..3].map(it => it.what)
      == [:chose_fallback("Bengali"), :chose_fallback("Odia"), :chose_fallback("Hindi")]
  })
}

// ## A warning only counts once it's been shown

test "ticks that never reached the server don't use up the warning of new wording" {
  set_time_limit(2m)
  play(() => {
    Team { kiran, meena, .. } = sample_team(meena_leads: "Tamil")
    (tab, box) = (open_checklist(meena, "Tamil"), "UPI payment is ready")
    reword(kiran, "UPI payment")
    wait(15s)
    for _ in 0..2 { press_offline(tab, [box]) }
    expect press(tab, [box])
      == ["The wording of “UPI payment” has changed since you saw it. Nothing was saved."]
    expect ready_count(kiran, "Tamil") == 15
    expect press(tab, [box]).is_empty() and ready_count(kiran, "Tamil") == 16
  })
}

test "ticks that are made while a rename's warning is on its way are refused too" {
  set_time_limit(2m)
  play(() => {
    Team { priya, meena, .. } = sample_team(meena_leads: "Tamil")
    (tab, tamil) = (open_checklist(meena, "Tamil"), language_named(priya, "Tamil").id)
    boxes: [Str] = ["OTP check is ready", "UPI payment is ready", "Refund status is ready"]
    rename_language(priya, "Tamil", "Telugu")
    wait(15s)
    tab.set_network(:late_reply(2s))
    expect press(tab, boxes) == boxes.map(box => "{box}: {renamed_telugu}")
    expect ready_count(priya, "Telugu") == 15 and boxes.all(box => not tab.is_checked(box))
    expect priya.send(Server.history.page(tamil, "")).entries[0].what == :renamed("Tamil", "Telugu")
    expect press(tab, boxes).is_empty() and ready_count(priya, "Telugu") == 18
  })
}

test "a warning is owed once, whichever of a language's tabs the lead goes to" {
  set_time_limit(2m)
  play(() => {
    Team { priya, meena, .. } = sample_team(meena_leads: "Tamil")
    tab = open_checklist(meena, "Tamil")
    rename_language(priya, "Tamil", "Telugu")
    wait(15s)
    press_offline(tab, ["OTP check is ready"])
    tab.click(role(:tab, "Journeys"))
    expect press(tab, ["Mark ready: OTP check"]) == [renamed_telugu]
    expect press(tab, ["Checklist", "OTP check is ready"]).is_empty()
    expect ready_count(priya, "Telugu") == 16
  })
}

test "what changes while a refusal is on its way gets a warning of its own" {
  set_time_limit(2m)
  play(() => {
    Team { priya, meena, .. } = sample_team(meena_leads: "Tamil")
    tab = open_checklist(meena, "Tamil")
    rename_language(priya, "Tamil", "Tamizh")
    wait(15s)
    tab.set_network(:late_reply(2s))
    tab.click("OTP check is ready")
    rename_language(priya, "Tamizh", "Telugu")
    expect press(tab, [])
      == ["Tamil has been renamed since you saw it, and is now called Tamizh. Nothing was saved."]
    expect press(tab, ["OTP check is ready"]) == [renamed_telugu.replace("Tamil", "Tamizh")]
    expect press(tab, ["OTP check is ready"]).is_empty() and ready_count(priya, "Telugu") == 16
  })
}

// ## One refusal gives every reason

test "a lead is told of a rename and of new wording at once" {
  set_time_limit(2m)
  play(() => {
    Team { priya, kiran, meena } = sample_team(meena_leads: "Tamil")
    (tab, box) = (open_checklist(meena, "Tamil"), "UPI payment is ready")
    reword(kiran, "UPI payment")
    rename_language(priya, "Tamil", "Tamizh")
    wait(15s)
    expect press(tab, [box]) == [
      "Tamil has been renamed since you saw it, and is now called Tamizh. The wording of “UPI payment” has changed since you saw it. Nothing was saved.",
    ]
    expect ready_count(kiran, "Tamizh") == 15
    expect press(tab, [box]).is_empty() and ready_count(kiran, "Tamizh") == 16
  })
}

test "a lead is told of a rename and of a new fallback at once" {
  set_time_limit(2m)
  play(() => {
    Team { priya, meena, .. } = sample_team(meena_leads: "Tamil")
    [tamil, hindi, bengali] = ["Tamil", "Hindi", "Bengali"].map(it => language_named(priya, it).id)
      else panic("there are three")
    tab = meena.open_tab("/languages/{tamil}?tab=fallback")
    fall_back(priya, tamil, hindi)
    rename_language(priya, "Tamil", "Telugu")
    wait(15s)
    expect press(tab, ["Use Bengali"]) == [
      "Tamil has been renamed since you saw it, and is now called Telugu. The fallback has changed since you saw it, and is now Hindi. Nothing was saved.",
    ]
    expect language_named(priya, "Telugu").fallback == hindi
    expect press(tab, ["Use Bengali"]).is_empty()
      and language_named(priya, "Telugu").fallback == bengali
  })
}

test "a deleted screen is one more reason, and hides no other" {
  play(() => {
    Team { priya, kiran, meena } = sample_team(meena_leads: "Tamil")
    ids = [add_screen(kiran, "Wallet"), screen_named(kiran, "Cart").id]
    (page, tamil) = (board_of(meena), language_named(kiran, "Tamil").id)
    delete_screen(kiran, "Wallet")
    reword(kiran, "Cart")
    rename_language(priya, "Tamil", "Telugu")
    expect meena.send(marking(page, tamil, ids, true)) fails e
      and e.message == renamed_telugu.replace(
        "Nothing",
        "The wording of “Cart” has changed since you saw it. That screen has been deleted. Nothing",
      )
  })
}
