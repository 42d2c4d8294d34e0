import test_tabs { css }
import server/saved_state
import server/scenarios
import ./helpers/accounts { appoint, id_of, new_lead, new_member, signed_in }
import ./helpers/lookups { board_of, language_named }
import ./helpers/pages { history_of, open_language }
import ./helpers/requests {
  add_language, add_screen, delete_language, edit_language, fall_back, mark, marking, race,
  rename_language, statuses,
}
import ./helpers/teams { Team, sample_team }
import ./leads
import ./main { play }
import ./roles { Role }

with scenarios

test "a language is listed once, and English never" {
  play(() => {
    admin = signed_in("admin")
    _ = add_language(admin, "Tamil")
    expect add_language(admin, "TAMIL ") fails e and e.message == "Tamil is already on the board."
    expect add_language(admin, " english") fails e and e.message.contains("already in English")
  })
}

// Text that's copied from a web page or a chat often brings such characters with it.
test "a character that can't be seen doesn't make a new language" {
  play(() => {
    admin = signed_in("admin")
    _ = add_language(admin, "Tamil")
    expect add_language(admin, "English\u{200E}") fails e
      and e.message.contains("already in English")
    expect add_language(admin, "Tamil\u{200B}") fails e
      and e.message == "Tamil is already on the board."
    expect add_language(admin, "\u{200D}") fails e and e.message == "Enter a name that can be seen."
  })
}

test "a language isn't changed by a team member, or from a page that's behind" {
  play(() => {
    (admin, bo) = (signed_in("admin"), new_member("bo"))
    id = add_language(admin, "Tamil")
    was = LanguageDetails { name: "Tamil" }
    editing = Server.languages.update(id, Edit.of(was, LanguageDetails { name: "Telugu" }))
    deleting = Server.languages.delete(Seen.of(language_named(admin, "Tamil")))
    expect add_language(bo, "Odia") fails e and e.kind is :forbidden
    expect bo.send(editing) fails e and e.kind is :forbidden
    expect bo.send(deleting) fails e and e.kind is :forbidden

    launched = LanguageDetails { ..was, launch: time.Date.of(2026, 1, 14) }
    _ = admin.send(Server.languages.update(id, Edit.of(was, launched)))
    expect admin.send(editing) fails e and e.code == "changed_elsewhere"
    expect admin.send(deleting) fails e and e.code == "changed_elsewhere"
    expect language_named(bo, "Tamil").launch == time.Date.of(2026, 1, 14)

    admin.send(Server.languages.delete(Seen.of(language_named(admin, "Tamil"))))
    expect admin.send(editing) fails e and e.message == "That language has been deleted."
  })
}

test "a manager moves a launch date, and then deletes the language" with test_tabs {
  play(() => {
    admin = signed_in("admin")
    tab = admin.open_tab("/languages/{add_language(admin, "Tamil")}")
    tab.click("Leads and launch")
    tab.type("Launch date (optional)", "2027-03-02")
    tab.click("Save")
    expect tab.is_visible("Launch in 1 day")
    tab.click("Delete language")
    tab.click("Delete")
    expect tab.address() == "/" and not tab.is_visible("Tamil")
  })
}

// ## Renaming

test "a manager who doesn't lead Hindi can move its launch, but can't rename it" with test_tabs {
  play(() => {
    Team { priya, kiran, .. } = sample_team()
    (hindi, day) = (language_named(priya, "Hindi").id, time.Date.of(2027, 8, 15))
    (saved, entries) = (language_named(priya, "Hindi"), history_of(priya, hindi))
    expect edit_language(kiran, "Hindi", "Telugu", day) fails e and e.kind is :forbidden
    expect rename_language(kiran, "Hindi", "HINDI") fails e and e.kind is :forbidden
    expect language_named(priya, "Hindi") == saved

    edit_language(kiran, "Hindi", "Hindi", day)
    expect language_named(priya, "Hindi") == Language { ..saved, launch: day }
    expect history_of(priya, hindi) == entries

    kiran.send(Server.leads.release(hindi, id_of(kiran, "Priya")))
    expect rename_language(priya, "Hindi", "Telugu") fails e and e.kind is :forbidden
  })
}

test "any manager renames a language until another falls back on it" with test_tabs {
  play(() => {
    Team { priya, kiran, .. } = sample_team()
    odia = language_named(priya, "Odia").id
    rename_language(kiran, "Odia", "Oriya")
    expect history_of(priya, odia) == ["Kiran renamed Odia to Oriya"]

    fall_back(priya, language_named(priya, "Bengali").id, odia)
    expect rename_language(kiran, "Oriya", "Odia") fails e
      and e.message.starts_with("Bengali falls back on Oriya, so only")
    appoint(kiran, odia, "Kiran")
    rename_language(kiran, "Oriya", "Odia")
    expect history_of(priya, odia) == [
      "Kiran renamed Oriya to Odia",
      "Kiran appointed Kiran as a lead",
      "Kiran renamed Odia to Oriya",
    ]
  })
}

test "a lead has to be a manager to rename their language, which keeps its work" with test_tabs {
  play(() => {
    Team { priya, meena, .. } = sample_team()
    bengali = language_named(priya, "Bengali").id
    appoint(priya, bengali, "Meena")
    expect rename_language(meena, "Bengali", "Bangla") fails e and e.kind is :forbidden

    earlier = history_of(priya, bengali)
    rename_language(priya, "Bengali", "Bangla")
    expect open_language(meena, "Bangla").texts(css(".stats dd")) == ["0 of 8", "17", "10 of 18"]
    rename_language(priya, "Bangla", "BANGLA")
    expect history_of(priya, bengali)
      == ["Priya renamed Bangla to BANGLA", "Priya renamed Bengali to Bangla"] + earlier
  })
}

test "a manager whose rename is refused is told why, and what to do" with test_tabs {
  play(() => {
    Team { priya, kiran, meena } = sample_team()
    odia = language_named(priya, "Odia").id
    appoint(priya, odia, "Meena")
    fall_back(meena, odia, language_named(priya, "Hindi").id)

    (name, why) = each(("Tamil", "Tamil has screens ready"), ("Odia", "Odia falls back on Hindi"))
    tab = open_language(kiran, name)
    tab.click("Leads and launch")
    tab.type("Name", "Telugu")
    tab.click("Save")
    expect tab.is_visible(
      "{why}, so only a product manager or admin who leads {name} can rename it. Ask one, or appoint yourself as a lead first."
    )
    expect tab.texts(css("h1")) == [name]
  })
}

test "of a rename and a lead's first mark that race, the second is refused" {
  play(() => {
    kiran = new_member("kiran", :manager)
    (odia, cart) = (add_language(kiran, "Odia"), add_screen(kiran, "Cart"))
    meena = new_lead("meena", odia)
    change = Edit.of(LanguageDetails { name: "Odia" }, LanguageDetails { name: "Telugu" })
    replies = race([
      kiran.new_call(Server.languages.update(odia, change)),
      meena.new_call(marking(board_of(meena), odia, [cart], true)),
    ])

    newest_first = kiran.send(Server.history.page(odia, "")).entries.map(it => it.what)
    expect (statuses(replies), newest_first)
      == if board_of(kiran).languages[0].name == "Odia" {
        ([403, 200], [:marked_ready(["Cart"]), :appointed("meena")])
      } else {
        ([200, 400], [:renamed("Odia", "Telugu"), :appointed("meena")])
      }
  })
}

// A manager may not be allowed to rename it, so its name mustn't stand in the way.
test "a launch date can be changed under a name that only an earlier release would save" {
  (id, name) = (LanguageId("old"), each(Name("English\u{200E}"), Name("Tamil\u{200B}")))
  var before = State {}
  before.languages.insert(LanguageId("tamil"), state.Language { name: "Tamil" })
  before.languages.insert(id, state.Language { name })

  var db = copy before, tx = saved_state.fake_tx("kiran", Moment.epoch(), Role.manager.rank())
  launched = LanguageDetails { name, launch: time.Date.of(2027, 8, 15) }
  _ = update(edit db, edit tx, id, Edit.of(LanguageDetails { name }, launched))
  saved_state.run_rules(before, db, edit tx)
  expect tx.broken_rule is none and db.languages.get(id)?.launch == launched.launch
}

// ## Deleting

test "only an admin deletes a language in which a screen has ever been ready" {
  play(() => {
    Team { priya, kiran, .. } = sample_team()
    appoint(kiran, language_named(kiran, "Odia").id, "Meena")
    delete_language(kiran, "Odia")
    expect delete_language(kiran, "Tamil") fails e and e.kind is :forbidden

    tamil = language_named(kiran, "Tamil").id
    appoint(kiran, tamil, "Kiran")
    mark(kiran, tamil, language_named(kiran, "Tamil").ready.keys(), false)
    expect language_named(kiran, "Tamil").ready.is_empty()
    expect delete_language(kiran, "Tamil") fails e and e.kind is :forbidden

    delete_language(priya, "Tamil")
    expect delete_language(priya, "Hindi") fails e
      and e.message.starts_with("Marathi falls back on Hindi.")
    expect board_of(priya).languages.map(it => it.name)
      == ["Hindi", "Marathi", "Bengali", "Konkani"]
  })
}

test "a manager whose deletion is refused is told why, and what to do" with test_tabs {
  play(() => {
    tab = open_language(sample_team().kiran, "Tamil")
    tab.click("Leads and launch")
    tab.click("Delete language")
    tab.click("Delete")
    expect tab.is_visible(
      "Screens have been marked ready in Tamil, and its history would go with it, so only an admin can delete it. Ask an admin."
    )
    expect tab.texts(css("h1")) == ["Tamil"]
  })
}
