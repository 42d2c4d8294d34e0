import calls { ExportCall }
import test_tabs { css }
import server/scenarios { anonymous, checkpoint, kill, start, wait }
import ./helpers/accounts {
  address_of, appoint, id_of, link_works, mailed_code, new_lead, new_member, send_invitation,
  signed_in,
}
import ./helpers/lookups { language_named }
import ./helpers/pages { history_of }
import ./helpers/requests { add_language, race, winner_of }
import ./helpers/teams { Team, sample_team }
import ./history
import ./main { play }
import ./reset

test "an admin invites someone as a manager, demotes them, and disables them"
    with scenarios, test_tabs {
  play(() => {
    (office, since) = (signed_in("admin").open_tab("/account"), checkpoint())
    office.click("People")
    office.type("Their name", "ann")
    office.type("Their email", "ann@example.com")
    office.type("Their role", "manager")
    office.click("Invite")
    anonymous().send(Server.reset.set_password(mailed_code("ann", since), "a-password"))

    ann = signed_in("ann")
    expect ann.send(Server.people.list()).size == 2
    office.click("Change ann@example.com")
    office.click("Make team member")
    expect ann.send(Server.people.list()) fails e and e.kind is :forbidden
    office.click("Change ann@example.com")
    office.click("Disable")
    office.click("Disable them")
    expect ann.send(Server.people.list()) fails e and e.kind is :signed_out
  })
}

test "an admin is asked before making another, withdraws an invitation, and enables someone"
    with scenarios, test_tabs {
  set_time_limit(2m)
  play(() => {
    priya = sample_team(meena_leads: "Tamil").priya
    (link, tab) = (send_invitation(priya, "Asha", "asha"), priya.open_tab("/people"))
    for (answer, kirans_role) in [("Cancel", "Product manager"), ("OK", "Admin")] {
      for target in ["Change kiran@example.com", "Make admin"] { tab.click(target) }
      expect tab.is_visible("Make Kiran an admin?")
      tab.click(answer)
      expect tab.texts(css("tbody td:nth-child(3)"))[2] == kirans_role
    }

    expect tab.is_visible("asha@example.com")
    for target in ["Change asha@example.com", "Withdraw invitation"] { tab.click(target) }
    expect not tab.is_visible("asha@example.com") and not link_works(link)

    for target in ["Change meena@example.com", "Disable", "Disable them"] { tab.click(target) }
    expect tab.is_visible("Disabled")
    for target in ["Change meena@example.com", "Enable"] { tab.click(target) }
    expect signed_in("meena").send(Server.account.me()).leads.is_empty()
    expect language_named(priya, "Tamil").ready.size == 15
  })
}

test "a manager can't give a role, or change their equals or an admin" with scenarios {
  play(() => {
    (ann, _) = (new_member("ann", :manager), new_member("bo", :manager))
    inviting = Server.people.invite("cy", "cy@example.com", :manager)
    expect ann.send(inviting) fails e and e.kind is :forbidden
    for person in ann.send(Server.people.list()) {
      expect ann.send(Server.people.set_disabled(person.id, true)) fails e and e.kind is :forbidden
    }
  })
}

test "nobody is invited under a name that can't be seen" with scenarios {
  play(() => {
    inviting = Server.people.invite("\u{200E}", "cy@example.com", :member)
    expect signed_in("admin").send(inviting) fails e
      and e.message == "Enter a name that can be seen."
  })
}

test "nobody is invited under the name of someone who is active or disabled" with scenarios {
  (name, is_disabled) = (each(UserName(" meena"), UserName("Meena\u{200B}")), each(false, true))
  play(() => {
    kiran = sample_team().kiran
    _ = kiran.send(Server.people.set_disabled(id_of(kiran, "Meena"), is_disabled))
    (everyone, since) = (kiran.send(Server.people.list()), checkpoint())
    expect send_invitation(kiran, name, "new") fails e
      and e.message
        == "Someone is already called “Meena”. Add a surname or an initial to tell them apart."
    wait(1m)
    expect since.outgoing_calls("MAIL").is_empty() and kiran.send(Server.people.list()) == everyone
  })
}

test "an invitation holds its name until it's withdrawn" with scenarios {
  play(() => {
    kiran = sample_team().kiran
    _ = send_invitation(kiran, "Meena R", "first")
    expect send_invitation(kiran, "Meena R", "second") fails e and e.message.contains("“Meena R”")

    _ = send_invitation(kiran, "Meena R", "first")
    expect send_invitation(kiran, "Priya", "first") fails e and e.message.contains("“Priya”")

    kiran.send(Server.people.withdraw(id_of(kiran, "first")))
    _ = send_invitation(kiran, "Meena R", "second")
    expect kiran.send(Server.people.list()).map(it => it.name)
      == ["Admin", "Priya", "Kiran", "Meena", "Meena R"]
  })
}

test "of two managers who invite the same name at once, the second is told" with scenarios {
  play(() => {
    (admin, kiran) = (signed_in("admin"), new_member("kiran", :manager))
    replies = race([
      admin.new_call(Server.people.invite("Meena", "meena0@example.com", :member)),
      kiran.new_call(Server.people.invite("Meena", "meena1@example.com", :member)),
    ])
    expect replies[1 - winner_of(replies)].contains("Someone is already called")
    expect admin.send(Server.people.list()).count(it => it.name == "Meena") == 1
  })
}

test "an admin who is added at startup may share a name, and both keep working" with scenarios {
  play(() => {
    _ = send_invitation(signed_in("admin"), "Meena", "meena")
    start(["ADMIN_NAME=Meena", "ADMIN_EMAIL=boss@example.com"])
    boss = signed_in("boss")
    expect boss.send(Server.people.list()).map(it => it.name) == ["Admin", "Meena", "Meena"]
    expect send_invitation(boss, "Meena", "third") fails e and e.message.contains("“Meena”")

    // She may have lost her link.
    expect link_works(send_invitation(boss, "Meena", "meena"))
    tamil = add_language(boss, "Tamil")
    appoint(boss, tamil, "meena")
    expect signed_in("meena").send(Server.account.me()).leads == [tamil]
  })
}

test "an admin can disable another, even the first, but not themselves" with scenarios {
  play(() => {
    (ann, first) = (new_member("ann", :admin), signed_in("admin"))
    ann_id = id_of(ann, "ann")
    _ = ann.send(Server.people.set_disabled(id_of(ann, "admin"), true))
    expect first.send(Server.people.list()) fails e and e.kind is :signed_out
    expect ann.send(Server.people.set_disabled(ann_id, true)) fails e and e.kind is :forbidden
  })
}

fn demoting_or_disabling(id: Text, is_demotion: Bool, to: Role) -> ExportCall<List<Text>> {
  if is_demotion { Server.people.set_role(id, to) } else { Server.people.set_disabled(id, true) }
}

test "of two admins who demote or disable each other at once, one is left" with scenarios {
  play(() => {
    admins = [signed_in("admin"), new_member("ann", :admin)]
    is_demotion = each(true, false)
    replies = race([
      admins[0].new_call(demoting_or_disabling(id_of(admins[0], "ann"), is_demotion, :manager)),
      admins[1].new_call(demoting_or_disabling(id_of(admins[1], "admin"), is_demotion, :manager)),
    ])
    expect admins[winner_of(replies)].send(Server.account.me()).is_admin
  })
}

test "the list says which languages each person leads, and a team member can't open it"
    with scenarios, test_tabs {
  play(() => {
    admin = signed_in("admin")
    (tamil, _) = (add_language(admin, "Tamil"), add_language(admin, "Hindi"))
    meena = new_lead("meena", tamil)
    tab = admin.open_tab("/people")
    expect tab.texts(css("tbody td:nth-child(3)")) == ["Admin", "Team member"]
    expect tab.texts(css("tbody td:nth-child(4)")) == ["", "Tamil"]
    expect meena.open_tab("/people").texts(css("h1")) == ["You don't have permission to do that."]
  })
}

// ## Invitations whose sender has lost the right to send them

test "an admin who is disabled or demoted can't get back in by an invitation of theirs"
    with scenarios, test_tabs {
  set_time_limit(2m)
  is_demoted = each(false, true)
  play(() => {
    (priya, dev) = (sample_team().priya, new_member("Dev", :admin))
    (dev_id, odia) = (id_of(priya, "Dev"), language_named(priya, "Odia").id)
    ended = [
      ("home", send_invitation(dev, "Dev at home", "home", :admin)),
      ("asha", send_invitation(dev, "Asha", "asha")),
    ]
    expect link_works(send_invitation(dev, "Ravi", "ravi"))
    _ = send_invitation(dev, "Uma", "uma")
    appoint(priya, odia, "asha")
    umas_link = send_invitation(priya, "Uma", "uma")
    kill()
    start([])

    tab = priya.open_tab("/people")
    tab.click("Change dev@example.com")
    if is_demoted {
      tab.click("Make product manager")
    } else {
      for button in ["Disable", "Disable them"] { tab.click(button) }
    }

    expect tab.is_visible("Withdrew the invitations that Dev sent to Dev at home and Asha.")
    tab.close()

    // The second time, he's an admin again. A link can only be asked for every ten minutes.
    for _ in 0..2 {
      wait(11m)
      since = checkpoint()
      for (mailbox, code) in ended {
        expect not link_works(code)
        anonymous().send(Server.reset.send_link(address_of(mailbox)))
      }

      wait(1m)
      expect since.outgoing_calls("MAIL").is_empty()
      expect language_named(priya, "Odia").leads.is_empty()
      expect signed_in("ravi").send(Server.account.me()).name == "Ravi"
      _ = priya.send(Server.people.set_disabled(dev_id, false))
      _ = priya.send(Server.people.set_role(dev_id, :admin))
    }

    expect link_works(umas_link)
    expect history_of(priya, odia)
      == ["Priya removed Asha as a lead", "Priya appointed Asha as a lead"]
  })
}

test "a manager's invitations outlast a promotion, and go with the next demotion" with scenarios {
  play(() => {
    Team { priya, kiran, .. } = sample_team()
    (kiran_id, odia) = (id_of(priya, "Kiran"), language_named(priya, "Odia").id)
    for name in [UserName("Asha"), "Ravi", "Uma"] { _ = send_invitation(kiran, name, name) }
    for name in ["Asha", "Ravi"] { appoint(priya, odia, name) }

    // Otherwise she could be enabled, and then ask for a new link.
    _ = priya.send(Server.people.set_disabled(id_of(priya, "Uma"), true))
    for role in [Role.manager, :admin] {
      expect priya.send(Server.people.set_role(kiran_id, role)).is_empty()
    }

    expect priya.send(Server.people.set_role(kiran_id, :manager)) == ["Asha", "Ravi", "Uma"]
    expect priya.send(Server.history.page(odia, "")).entries[..2].map(it => it.what)
      == [:released("Ravi"), :released("Asha")]
    _ = send_invitation(priya, "Asha", "another")
  })
}

test "no invitation is left by a sender who is disabled or demoted just as they send it"
    with scenarios {
  is_demotion = each(false, true)
  play(() => {
    (admin, dev) = (signed_in("admin"), new_member("dev", :admin))
    replies = race([
      dev.new_call(Server.people.invite("Dev at home", "home@example.com", :admin)),
      dev.new_call(Server.people.invite("Asha", "asha@example.com", :member)),
      admin.new_call(demoting_or_disabling(id_of(admin, "dev"), is_demotion, :member)),
    ])
    expect replies[2].status() == 200 and replies.all(reply => reply.status() is 200 | 401 | 403)
    expect admin.send(Server.people.list()).map(it => it.name) == ["Admin", "dev"]
  })
}
