import test_tabs { css }
import server/scenarios { anonymous, wait }
import ./helpers/accounts { appoint, id_of, new_lead, signed_in }
import ./helpers/lookups { language_named, screen_named }
import ./helpers/pages { history_of, open_language }
import ./helpers/requests { add_language, add_screen, fall_back, mark }
import ./helpers/teams { Team, sample_team }
import ./main { play }
import ./people

with scenarios

test "the history says who changed what, and leaves out what changed nothing" with test_tabs {
  play(() => {
    admin = signed_in("admin")
    (tamil, hindi) = (add_language(admin, "Tamil"), add_language(admin, "Hindi"))
    (cart, pay) = (add_screen(admin, "Cart"), add_screen(admin, "Pay"))
    (meena, _) = (new_lead("meena", tamil), new_lead("ravi", hindi))
    appoint(admin, tamil, "meena")
    for _ in 0..2 { mark(meena, tamil, [cart, pay, cart], true) }

    mark(meena, tamil, [pay], false)
    fall_back(meena, tamil, hindi)
    for name in ["meena", "ravi"] {
      _ = admin.send(Server.people.set_disabled(id_of(admin, name), true))
    }

    tab = open_language(admin, "Tamil")
    tab.click("History")
    expect tab.texts(css(".history p")) == [
      "Admin removed meena as a lead",
      "meena made Hindi the fallback",
      "meena marked Pay not ready",
      "meena marked Cart and Pay ready",
      "Admin appointed meena as a lead",
    ]
    expect anonymous().send(Server.history.page(tamil, "")) fails e and e.kind is :signed_out
  })
}

test "an entry keeps its author's name, whatever a manager does to their account" with test_tabs {
  play(() => {
    Team { kiran, meena, .. } = sample_team(meena_leads: "Tamil")
    (tamil, meena_id) = (language_named(kiran, "Tamil").id, id_of(kiran, "Meena"))
    mark(meena, tamil, [screen_named(meena, "UPI payment").id], true)
    _ = kiran.send(Server.people.set_disabled(meena_id, each(false, true)))

    renaming = Server.people.invite("Kavya", "meena@example.com", :member)
    expect kiran.post_call(renaming).status() == 409
    expect kiran.post_call(Server.people.withdraw(meena_id)).status() == 409
    expect history_of(kiran, tamil).has("Meena marked UPI payment ready")
  })
}

test "older entries start where the newer ones end" with test_tabs {
  play(() => {
    admin = signed_in("admin")
    (tamil, cart) = (add_language(admin, "Tamil"), add_screen(admin, "Cart"))
    meena = new_lead("meena", tamil)
    for i in 0..31 { mark(meena, tamil, [cart], i % 2 == 0) }

    tab = open_language(meena, "Tamil")
    tab.click("History")
    expect tab.count(css(".history li")) == 30
    tab.click("Older")
    expect tab.texts(css(".history p"))
      == ["meena marked Cart ready", "Admin appointed meena as a lead"]
  })
}

test "a tick is saved once, whatever the network does" with test_tabs {
  play(() => {
    admin = signed_in("admin")
    (tamil, _) = (add_language(admin, "Tamil"), add_screen(admin, "Cart"))
    tab = open_language(new_lead("meena", tamil), "Tamil")
    tab.click("Checklist")
    tab.set_network(each(:lost_request(1), :lost_reply(1), :repeat(5s)))
    tab.click("Cart is ready")
    wait(45s)
    expect tab.is_checked("Cart is ready")
    expect admin.send(Server.history.page(tamil, "")).entries.map(it => it.what)
      == [:marked_ready(["Cart"]), :appointed("meena")]
  })
}
