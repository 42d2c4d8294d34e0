import test_tabs
import server/scenarios { TestClient }
import ./account { signed_in }
import ./main { play }
import ./people { invited }

with scenarios

pub fn add_language(manager: TestClient, name: Name) -> LanguageId {
  manager.send(Server.languages.add(LanguageDetails { name }))
}

pub fn language_of(person: TestClient, id: LanguageId) -> Language {
  person.send(Server.overview.get()).language(id) else panic("that language isn't on the board")
}

test "a language is listed once, and English never" {
  play(() => {
    admin = signed_in("admin")
    _ = add_language(admin, "Tamil")
    expect add_language(admin, "TAMIL ") fails e and e.message == "Tamil is already on the board."
    expect add_language(admin, " english") fails e and e.message.contains("already in English")
  })
}

// Text that's copied from a web page or a chat often brings such characters with it.
test "a character that can't be seen doesn't make a new language" {
  play(() => {
    admin = signed_in("admin")
    _ = add_language(admin, "Tamil")
    expect add_language(admin, "English\u{200E}") fails e
      and e.message.contains("already in English")
    expect add_language(admin, "Tamil\u{200B}") fails e
      and e.message == "Tamil is already on the board."
    expect add_language(admin, "\u{200D}") fails e and e.message == "Enter a name that can be seen."
  })
}

test "a language isn't changed by a team member, or from a page that's behind" {
  play(() => {
    (admin, (bo, _)) = (signed_in("admin"), invited("bo"))
    id = add_language(admin, "Tamil")
    was = LanguageDetails { name: "Tamil" }
    editing = Server.languages.update(id, Edit.of(was, LanguageDetails { name: "Telugu" }))
    deleting = Server.languages.delete(Seen.of(language_of(admin, id)))
    expect add_language(bo, "Odia") fails e and e.kind is :forbidden
    expect bo.send(editing) fails e and e.kind is :forbidden
    expect bo.send(deleting) fails e and e.kind is :forbidden

    launched = LanguageDetails { ..was, launch: time.Date.of(2026, 1, 14) }
    _ = admin.send(Server.languages.update(id, Edit.of(was, launched)))
    expect admin.send(editing) fails e and e.code == "changed_elsewhere"
    expect admin.send(deleting) fails e and e.code == "changed_elsewhere"
    expect language_of(bo, id).launch == time.Date.of(2026, 1, 14)

    admin.send(Server.languages.delete(Seen.of(language_of(admin, id))))
    expect admin.send(editing) fails e and e.message == "That language has been deleted."
  })
}

test "a manager moves a launch date, and then deletes the language" with test_tabs {
  play(() => {
    admin = signed_in("admin")
    tab = admin.open_tab("/languages/{add_language(admin, "Tamil")}")
    tab.click("Leads and launch")
    tab.type("Launch date (optional)", "2027-03-02")
    tab.click("Save")
    expect tab.is_visible("Launch in 1 day")
    tab.click("Delete language")
    tab.click("Delete")
    expect tab.address() == "/" and not tab.is_visible("Tamil")
  })
}
