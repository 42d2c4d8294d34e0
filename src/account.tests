import json
import test_tabs { css, open_tab }
import server/scenarios { anonymous, checkpoint, wait }
import ./helpers/accounts { new_member, sign_in_by_form, signed_in }
import ./main { play }
import ./people

test "signing in takes the right password, which its owner can change" with scenarios, test_tabs {
  play(() => {
    (_, tab) = (new_member("ann"), open_tab("/"))
    sign_in_by_form(tab, "ann", "a-wrong-one")
    expect tab.is_visible("Those details don't match an account.")
    sign_in_by_form(tab, "ann", "a-password")
    tab.visit("/account")
    tab.type("Current password", "a-password")
    tab.type("New password", "another-password")
    tab.click("Change password")
    expect tab.is_visible("Your password has been changed.")
  })
}

test "a visitor is told to ask for an invitation, and can't join without one"
    with scenarios, test_tabs {
  play(() => {
    (admin, tab, since) = (signed_in("admin"), open_tab("/"), checkpoint())
    expect tab.is_visible("New here? Ask a product manager to invite you.")
    expect tab.texts(css("button, a")) == ["Sign in", "Forgot your password?"]

    // No page sends this, so it's written out as any other caller would have it.
    body = json.fill(
      `{"name": "Asha", "email": "asha@example.com", "password": "a-password", "code": ?}`,
      each(none, some(Text("")), some(Text("123456"))),
    )
    reply = anonymous().post("/_calls/account/join", body)
    expect (reply.status(), reply.text_at("message")) == (403, "You need an invitation to join.")
    wait(1m)
    expect since.outgoing_calls("MAIL").is_empty()
    expect admin.send(Server.people.list()).map(it => it.name) == ["Admin"]
    expect anonymous().send(Server.account.sign_in("asha@example.com", "a-password")) fails _
  })
}
