import test_tabs { css, role }
import server/scenarios { TestClient, becomes_true }
import ./helpers/accounts { id_of, new_lead, new_member, signed_in }
import ./helpers/lookups { language_named }
import ./helpers/requests { add_language }
import ./main { play }
import ./people

with scenarios

fn lead_names(person: TestClient, language: Str) -> List<Text> {
  language_named(person, language).leads.map(lead => lead.name)
}

test "only a manager appoints and releases leads" {
  play(() => {
    admin = signed_in("admin")
    (tamil, hindi) = (add_language(admin, "Tamil"), add_language(admin, "Hindi"))
    (meena, _) = (new_lead("meena", tamil), new_lead("arun", tamil))
    expect lead_names(admin, "Tamil") == ["meena", "arun"] and lead_names(admin, "Hindi").is_empty()

    expect meena.send(Server.leads.appoint(hindi, id_of(admin, "meena"))) fails e
      and e.kind is :forbidden
    releasing = Server.leads.release(tamil, id_of(admin, "arun"))
    expect meena.send(releasing) fails e and e.kind is :forbidden
    admin.send(releasing)
    expect lead_names(admin, "Tamil") == ["meena"]
  })
}

test "someone who has left leads nothing, and can't be appointed" {
  play(() => {
    admin = signed_in("admin")
    tamil = add_language(admin, "Tamil")
    admin.send(Server.people.invite("meena", "meena@example.com", :member))
    meena_id = id_of(admin, "meena")
    admin.send(Server.leads.appoint(tamil, meena_id))
    if each(false, true) {
      _ = admin.send(Server.people.set_disabled(meena_id, true))
    } else {
      admin.send(Server.people.withdraw(meena_id))
    }

    expect lead_names(admin, "Tamil").is_empty()
    expect admin.send(Server.leads.appoint(tamil, meena_id)) fails e
      and e.message == "That person is no longer on the team."
  })
}

test "a manager appoints and releases a lead on the page, whose own page follows" with test_tabs {
  play(() => {
    admin = signed_in("admin")
    address: Text = "/languages/{add_language(admin, "Tamil")}?tab=settings"
    (desk, office) = (new_member("meena").open_tab(address), admin.open_tab(address))
    expect not desk.is_visible("Leads and launch") and not desk.is_visible("Delete language")
    desk.click("Board")

    office.type(role(:field, "Leads"), "mee")
    office.click(role(:option))
    expect office.is_visible("Led by meena · Falls back on English")
    expect becomes_true(15s, () => desk.is_visible("Yours"))
    office.click(css(".chip-remove"))
    expect becomes_true(15s, () => desk.is_visible("No lead yet") and not desk.is_visible("Yours"))
  })
}

test "someone who is disabled isn't offered as a lead" with test_tabs {
  play(() => {
    admin = signed_in("admin")
    for name in ["meena", "meera"] { _ = new_member(name) }
    _ = admin.send(Server.people.set_disabled(id_of(admin, "meena"), true))
    tab = admin.open_tab("/languages/{add_language(admin, "Tamil")}?tab=settings")
    tab.type(role(:field, "Leads"), "mee")
    expect tab.texts(role(:option)) == ["meera meera@example.com"]
  })
}
