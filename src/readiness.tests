import calls { Seen }
import test_tabs { css }
import server/scenarios { anonymous, becomes_true, kill, start, wait }
import ./account
import ./helpers/accounts { id_of, new_lead, new_member, signed_in }
import ./helpers/lookups { board_of, language_named, screen_named }
import ./helpers/pages { open_checklist, open_language }
import ./helpers/requests { add_language, add_screen, fall_back, first_fallback, mark, marking }
import ./helpers/teams { Team, sample_team, with_sample }
import ./languages
import ./leads
import ./main { play }
import ./screens

with scenarios

test "nobody but a language's lead changes its readiness or its fallback" {
  play(() => {
    admin = signed_in("admin")
    (tamil, hindi) = (add_language(admin, "Tamil"), add_language(admin, "Hindi"))
    (meena, cart) = (new_lead("meena", tamil), add_screen(admin, "Cart"))
    page = board_of(meena)
    changes = [marking(page, tamil, [cart], true), first_fallback(page, tamil, hindi)]
    for other in [
      new_lead("ravi", hindi),
      new_member("bo"),
      new_member("priya", :manager),
      copy admin,
    ] {
      for change in changes {
        expect other.send(change) fails e and e.message == "Only a lead for Tamil can change that."
      }
    }

    for change in changes {
      expect anonymous().send(change) fails e and e.kind is :signed_out
      meena.send(change)
    }

    expect language_named(admin, "Tamil").ready.has(cart)
      and language_named(admin, "Tamil").fallback == hindi
    expect language_named(admin, "Hindi").ready.is_empty()

    admin.send(Server.leads.release(tamil, id_of(admin, "meena")))
    expect mark(meena, tamil, [cart], false) fails e and e.kind is :forbidden
    expect language_named(admin, "Tamil").ready.has(cart)
  })
}

test "a fallback is another language, which then can't be deleted" {
  play(() => {
    admin = signed_in("admin")
    (tamil, hindi) = (add_language(admin, "Tamil"), add_language(admin, "Hindi"))
    meena = new_lead("meena", tamil)
    expect fall_back(meena, tamil, tamil) fails e
      and e.message == "A language can't fall back on itself."
    expect fall_back(meena, tamil, LanguageId("gone")) fails e
      and e.message == "That language has been deleted."

    fall_back(meena, tamil, hindi)
    deleting = Server.languages.delete(Seen.of(language_named(admin, "Hindi")))
    expect admin.send(deleting) fails e and e.message.starts_with("Tamil falls back on Hindi.")
    meena.send(
      Server.readiness.set_fallback(
        language_named(meena, "Tamil").named(),
        Sighting.of(some(hindi)),
        none,
      )
    )
    admin.send(deleting)
  })
}

test "readiness goes with its screen or its language, and a deleted screen can't be marked" {
  play(() => {
    admin = signed_in("admin")
    (tamil, hindi) = (add_language(admin, "Tamil"), add_language(admin, "Hindi"))
    (meena, cart, pay) =
      (new_lead("meena", tamil), add_screen(admin, "Cart"), add_screen(admin, "Pay"))
    mark(meena, tamil, [cart], true)
    admin.send(Server.screens.delete(Sighting.of(screen_named(admin, "Cart"))))
    expect mark(meena, tamil, [pay, cart], true) fails e
      and e.message == "That screen has been deleted."
    expect language_named(admin, "Tamil").ready.is_empty()

    mark(meena, tamil, [pay], true)
    fall_back(meena, tamil, hindi)
    admin.send(Server.languages.delete(Seen.of(language_named(admin, "Tamil"))))
    expect meena.send(Server.account.me()).leads.is_empty()
  })
}

test "a mark outlasts a crash, and sending it again doesn't undo a later change" {
  play(() => {
    admin = signed_in("admin")
    (tamil, cart) = (add_language(admin, "Tamil"), add_screen(admin, "Cart"))
    meena = new_lead("meena", tamil)
    (same_call, request) =
      (meena.with_header("idempotency-key", "k1"), marking(board_of(meena), tamil, [cart], true))
    same_call.send(request)
    kill()
    start([])
    expect language_named(admin, "Tamil").ready.has(cart)
    mark(meena, tamil, [cart], false)
    same_call.send(request)
    expect language_named(admin, "Tamil").ready.is_empty()
  })
}

test "two screens are marked together and once, even if the server crashes or its disk fails" {
  play(() => {
    admin = signed_in("admin")
    tamil = add_language(admin, "Tamil")
    screen_ids = [add_screen(admin, "Cart"), add_screen(admin, "Pay")]
    request = marking(board_of(admin), tamil, screen_ids, true)
    same_call = new_lead("meena", tamil).with_header("idempotency-key", "k1")
    _ = simulate(() => same_call.post_call(request))
    expect language_named(admin, "Tamil").ready.size is 0 | 2
    same_call.send(request)
    expect admin.send(Server.history.page(tamil, "")).entries.map(it => it.what)
      == [:marked_ready(["Cart", "Pay"]), :appointed("meena")]
  })
}

// ## Through the page

test "a lead ticks screens in their own language, and only looks at another's" with test_tabs {
  play(() => {
    meena = new_lead("meena", language_named(with_sample(), "Tamil").id)
    tab = open_language(meena, "Tamil")
    tab.click("Checklist")
    expect tab.texts(css(".areas h2 small")) == ["1 of 2", "6 of 6", "4 of 5", "4 of 5"]
    tab.click("UPI payment is ready")
    expect tab.texts(css(".stats dd")) == ["6 of 8", "3", "16 of 18"]
    tab.click("Home is ready")
    expect tab.texts(css(".stats dd")) == ["2 of 8", "7", "15 of 18"]

    other = open_language(meena, "Konkani")
    expect not other.screen().contains("Mark ready")
    other.click("Checklist")
    expect other.is_disabled("Home is ready") and other.is_checked("Home is ready")
    expect other.texts(css(".source-tag"))[..5]
      == ["Marathi", "English", "Marathi", "Marathi", "English"]
  })
}

test "the checklist has a card for each area, as it's spelled, and one for the rest"
    with test_tabs {
  play(() => {
    Team { kiran, meena, .. } = sample_team(meena_leads: "Tamil")
    _ = add_screen(kiran, "Wallet", area: "checkout")
    _ = add_screen(kiran, "Gift card")
    expect open_checklist(meena, "Tamil").texts(css(".areas h2")) == [
      "Sign-up 1 of 2", "Discovery 6 of 6", "Checkout 4 of 5", "After the sale 4 of 5",
      "checkout 0 of 1", "Other screens 0 of 1",
    ]
  })
}

test "a tick shows at once, and goes back if it can't be saved" with test_tabs {
  play(() => {
    tab = open_language(with_sample(), "Tamil")
    tab.click("Checklist")
    tab.set_network(:offline)
    tab.click("UPI payment is ready")
    expect tab.is_checked("UPI payment is ready") and not tab.is_checked("OTP check is ready")
    wait(1m)
    expect not tab.is_checked("UPI payment is ready")
    expect tab.has_text(css("body"), "The server can't be reached")
  })
}

test "a lead who is released while their tick is on its way is told why it's refused"
    with test_tabs {
  play(() => {
    admin = with_sample()
    tamil = language_named(admin, "Tamil").id
    tab = open_language(new_lead("meena", tamil), "Tamil")
    tab.click("Checklist")
    tab.set_network(:late_request(2s))
    tab.click("UPI payment is ready")
    admin.send(Server.leads.release(tamil, id_of(admin, "meena")))
    expect becomes_true(10s, () => tab.screen().contains("Only a lead for Tamil can change that."))
    expect becomes_true(10s, () => not tab.is_checked("UPI payment is ready"))
  })
}

test "a lead compares fallbacks and picks one, and a team member only compares" with test_tabs {
  play(() => {
    tab = open_language(with_sample(), "Konkani")
    tab.click("Fallback")
    expect tab.texts(css("tbody td"))[..15] == [
      "English", "0", "10", "17", "Use English",
      "Hindi", "10", "0", "17", "Use Hindi",
      "Marathi", "5", "5", "23", "Current fallback",
    ]
    expect not tab.is_visible("Use Konkani")
    tab.click("Use Hindi")
    expect tab.is_visible("Led by Admin · Falls back on Hindi, then English")
    expect tab.texts(css(".stats dd")) == ["1 of 8", "17", "8 of 18"]
    tab.click("Use English")
    expect tab.is_visible("Led by Admin · Falls back on English")

    onlooker = open_language(new_member("bo"), "Konkani")
    onlooker.click("Fallback")
    expect onlooker.is_visible("Current fallback") and not onlooker.is_visible("Use Hindi")
  })
}

test "a late tick is saved in its own language, though the lead has moved on to another"
    with test_tabs {
  play(() => {
    tab = open_language(with_sample(), "Tamil")
    tab.click("Checklist")
    tab.set_network(:late_request(10s))
    tab.click("UPI payment is ready")
    tab.set_network(:ok)
    for target in ["Board", "Bengali", "Checklist"] { tab.click(target) }
    expect not tab.is_checked("UPI payment is ready")

    wait(15s)
    tab.click("Board")
    expect tab.texts(css(".score strong"))[2..4] == ["6", "0"]
  })
}

// The page follows no link while a save is unanswered, but an Undo outlasts the page that offered
// it.
test "a change that's still being saved doesn't show in another language's checklist"
    with test_tabs {
  play(() => {
    admin = with_sample()
    payment = screen_named(admin, "Payment options").id
    tab = open_language(admin, "Marathi")
    tab.click("Mark ready: Payment options")
    opened = each("Marathi", "Hindi")
    for target in ["Board", opened, "Checklist"] { tab.click(target) }
    expect tab.texts(css("h1")) == [opened] and tab.is_checked("Payment options is ready")

    tab.set_network(:late_request(10s))
    tab.click("Undo")
    expect language_named(admin, "Marathi").ready.has(payment)
    expect tab.is_checked("Payment options is ready") == (opened == "Hindi")

    wait(15s)
    expect not language_named(admin, "Marathi").ready.has(payment)
    expect tab.is_checked("Payment options is ready") == (opened == "Hindi")
  })
}
