// Announcing a change, preparing it and calling it off. Shipping and moving have their own files.
// Each figure here was worked out by hand from src/sample.stet.
import json
import test_tabs { css }
import server/scenarios { anonymous, stored_rows, wait }
import ../share/board { Board, Language }
import ./helpers/accounts { appoint }
import ./helpers/lookups { board_of, entries_since, history_sizes, language_named, screen_named }
import ./helpers/pages { history_of, open_checklist, wording_counts }
import ./helpers/refusals { replaced }
import ./helpers/requests {
  add_screen, announce_for, calling_off, delete_language, delete_screen, mark, marking, prepare,
  preparing, rename_language, shipping_of,
}
import ./helpers/teams { Team, sample_team }
import ./main { play }
import ./setup

with scenarios

// ## Announcing

test "announcing changes nothing for shoppers, and adds to no history" {
  play(() => {
    Team { kiran, .. } = sample_team(meena_leads: "Tamil")
    (before, sizes) = (board_of(kiran), history_sizes(kiran))
    announce_for(kiran, "Cart", note: "Adds a coupon box")
    after = board_of(kiran)
    expect after.waiting.map(it => (after.screen_name(it.screen_id), Text(it.note)))
      == [("Cart", "Adds a coupon box")]
    expect Board { ..after, waiting: [] } == before and history_sizes(kiran) == sizes
  })
}

test "a screen has one waiting change, whose note can be seen and has up to 200 characters" {
  play(() => {
    Team { kiran, meena, .. } = sample_team(meena_leads: "Tamil")
    announce_for(kiran, "Cart")
    expect announce_for(kiran, "Cart") fails e
      and e.message == "“Cart” already has a change waiting. Ship it or call it off first."
    for note in [Note(""), " ", "\u{200B}"] {
      expect announce_for(kiran, "Home", note: note) fails e
        and e.message == "Enter a note that can be seen."
    }

    expect announce_for(meena, "Home") fails e and e.kind is :forbidden
    expect kiran.send(Server.changes.announce(ScreenId("gone"), "Reworded")) fails e
      and e.message == "That screen has been deleted."

    (home, letter) = (Text(screen_named(kiran, "Home").id), each("a", "த"))
    for (length, status) in [(201, 400), (200, 200)] {
      body = json.fill(`{"screen_id": ?, "note": ?}`, home, letter.repeat(length))
      expect kiran.post("/_calls/changes/announce", body).status() == status
    }

    expect board_of(meena).waiting.map(it => it.note.char_count()) == [8, 200]
  })
}

test "a manager announces changes, which the whole team sees oldest first" with test_tabs {
  set_time_limit(2m)
  play(() => {
    Team { kiran, meena, .. } = sample_team(meena_leads: "Tamil")
    tab = kiran.open_tab("/")
    tab.click("Changes")
    expect tab.is_visible("No changes are waiting.")
    for (screen, note) in [("Cart", "Adds a coupon box"), ("Home", "New banner"), ("Cart", "No")] {
      tab.type("Screen", screen)
      tab.type("What's changing", note)
      tab.click("Announce")
    }

    expect tab.is_visible("“Cart” already has a change waiting. Ship it or call it off first.")
    tab.type("Screen", "Search")
    tab.type("What's changing", "a".repeat(201))
    tab.click("Announce")
    expect tab.is_visible("Keep the note to 200 characters.")

    onlooker = meena.open_tab("/changes")
    expect onlooker.texts(css(".change h2")) == ["Cart", "Home"]
    expect onlooker.texts(css(".change .note")) == ["Adds a coupon box", "New banner"]
    expect not onlooker.is_visible("Announce")

    visitor = anonymous().open_tab("/changes")
    expect visitor.is_visible("Sign in") and not visitor.received_text().contains("New banner")
  })
}

// ## Preparing

test "only a language's leads prepare wording there, apart from its current wording"
    with test_tabs {
  play(() => {
    Team { priya, kiran, meena } = sample_team(meena_leads: "Tamil")
    announce_for(kiran, "Cart")
    (before, tamil) = (board_of(kiran), language_named(kiran, "Tamil").id)
    for (person, language) in before.languages.map(it => (copy kiran, it.name))
        + [(copy meena, "Hindi")] {
      expect prepare(person, language, "Cart") fails e
        and e.message == "Only a lead for {language} can change that."
    }

    for _ in 0..2 { prepare(meena, "Tamil", "Cart") }
    prepare(priya, "Hindi", "Cart")
    after = board_of(kiran)
    expect after.languages.map(it => it.prepared.size) == [1, 0, 1, 0, 0, 0]
    expect after.languages.map(it => Language { ..it, prepared: Set() }) == before.languages

    mark(meena, tamil, [screen_named(meena, "Cart").id], false)
    expect language_named(kiran, "Tamil").prepared.size == 1
    prepare(meena, "Tamil", "Cart", is_ready: false)
    expect history_of(kiran, tamil)[..4] == [
      "Meena marked the new wording of Cart not ready",
      "Meena marked Cart not ready",
      "Meena marked the new wording of Cart ready",
      "Kiran appointed Meena as a lead",
    ]
  })
}

test "a screen is at risk while it's ready and its waiting wording isn't" with test_tabs {
  set_time_limit(2m)
  play(() => {
    Team { priya, kiran, meena } = sample_team(meena_leads: "Tamil")
    announce_for(kiran, "Cart")
    expect wording_counts(kiran) == List<Text>.filled(5, "1 at risk") + [""]

    // UPI payment is only ready in Hindi and Marathi.
    announce_for(kiran, "UPI payment")
    prepare(meena, "Tamil", "Cart")
    for screen in ["Cart", "UPI payment"] { prepare(priya, "Bengali", screen) }
    expect wording_counts(meena) == ["2 at risk", "2 at risk", "", "", "1 at risk", ""]

    tab = meena.open_tab("/changes")
    expect tab.texts(css(".prepared")) == ["Prepared in Tamil and Bengali", "Prepared in Bengali"]
    expect tab.texts(css(".at-risk"))
      == ["At risk in Hindi, Marathi, and Konkani", "At risk in Hindi and Marathi"]
  })
}

test "the checklist offers a lead both marks, with the note" with test_tabs {
  play(() => {
    Team { kiran, meena, .. } = sample_team(meena_leads: "Tamil")
    announce_for(kiran, "Cart", note: "Adds a coupon box")
    announce_for(kiran, "UPI payment")
    (tab, box) = (open_checklist(meena, "Tamil"), "New wording of Cart is ready: Adds a coupon box")
    expect tab.texts(css(".new-wording small")) == ["Adds a coupon box", "Reworded"]
    expect tab.count(css(".new-wording .badge")) == 1 and not tab.is_checked(box)

    tab.set_network(:late_request(5s))
    tab.click(box)
    expect tab.is_checked(box)
      and not tab.is_checked("New wording of UPI payment is ready: Reworded")
    tab.set_network(:ok)
    wait(10s)
    expect not tab.is_visible("At risk") and tab.is_checked("Cart is ready")
    tab.click("Cart is ready")
    expect tab.is_checked(box) and not tab.is_checked("Cart is ready")

    onlooker = open_checklist(kiran, "Tamil")
    expect onlooker.is_checked(box) and onlooker.is_disabled(box)
  })
}

test "prepared wording counts as a ready screen, in who may rename or delete a language"
    with test_tabs {
  play(() => {
    Team { priya, kiran, meena } = sample_team(meena_leads: "Tamil")
    odia = language_named(kiran, "Odia").id
    appoint(kiran, odia, "Meena")
    announce_for(kiran, "Home")
    page = board_of(meena)
    rename_language(kiran, "Odia", "Oriya")
    expect meena.send(preparing(page, "Odia", "Home", true)) fails e
      and e.message.starts_with("Odia has been renamed since you saw it")

    prepare(meena, "Oriya", "Home")
    expect meena.open_tab("/languages/{odia}").texts(css(".stats dd")) == ["0 of 8", "—", "0 of 18"]
    expect rename_language(kiran, "Oriya", "Odia") fails e
      and e.message.starts_with("Oriya has new wording prepared, so only")
    expect delete_language(kiran, "Oriya") fails e and e.kind is :forbidden

    prepare(meena, "Oriya", "Home", is_ready: false)
    rename_language(kiran, "Oriya", "Odia")
    expect delete_language(kiran, "Odia") fails e and e.kind is :forbidden
    delete_language(priya, "Odia")
  })
}

test "a deleted screen, a deleted language and a cleared board leave no change or mark behind" {
  play(() => {
    Team { priya, kiran, meena } = sample_team(meena_leads: "Tamil")
    before = board_of(kiran)
    _ = add_screen(kiran, "Wallet")
    announce_for(kiran, "Wallet")
    prepare(meena, "Tamil", "Wallet")
    (page, sizes) = (board_of(meena), history_sizes(kiran))
    delete_screen(kiran, "Wallet")
    _ = add_screen(kiran, "Wallet")
    expect meena.send(preparing(page, "Tamil", "Wallet", true)) fails e
      and e.message == "That screen has been deleted."
    expect Board { ..board_of(kiran), screens: before.screens } == before
    expect history_sizes(kiran) == sizes

    announce_for(kiran, "Wallet")
    for language in ["Hindi", "Tamil"] { prepare(priya, language, "Wallet") }
    delete_language(priya, "Tamil")
    expect stored_rows("prepared").size == 1
    priya.send(Server.setup.clear(Seen.of(board_of(priya))))
    expect stored_rows("prepared").is_empty() and stored_rows("waiting").is_empty()
  })
}

// ## Calling off

test "calling off discards a change's marks, and one that's announced again is another"
    with test_tabs {
  set_time_limit(2m)
  play(() => {
    Team { kiran, meena, .. } = sample_team(meena_leads: "Tamil")
    (before, tamil) = (board_of(meena), language_named(kiran, "Tamil").id)
    announce_for(kiran, "Cart")
    prepare(meena, "Tamil", "Cart")
    (first, sizes) = (board_of(meena), history_sizes(kiran))
    expect meena.send(calling_off(first, "Cart")) fails e and e.kind is :forbidden
    expect not meena.open_tab("/changes").is_visible("Call off the change to Cart")

    tab = kiran.open_tab("/changes")
    tab.click("Call off the change to Cart")
    tab.click("Call it off")
    expect tab.is_visible("No changes are waiting.") and board_of(kiran) == before
    expect entries_since(kiran, sizes) == [0, 0, 1, 0, 0, 0]
    expect history_of(kiran, tamil)[0] == "Kiran called off the new wording of Cart"

    announce_for(kiran, "Cart")
    expect wording_counts(kiran)[2] == "1 at risk"
    prepare(meena, "Tamil", "Cart")
    second = board_of(kiran)
    gone = "That change to “Cart” has since been shipped or called off."
    for is_ready in [true, false] {
      expect meena.send(preparing(first, "Tamil", "Cart", is_ready)) fails e
        and e.message == "{gone} {replaced("Cart")} Nothing was saved."
    }

    for request in [calling_off(first, "Cart"), shipping_of(first, ["Cart"])] {
      expect kiran.send(request) fails e and e.message == "{gone} Nothing was saved."
    }

    expect board_of(kiran) == second
    meena.send(marking(before, tamil, [screen_named(meena, "Cart").id], false))
    expect language_named(kiran, "Tamil").ready.size == 14
  })
}
