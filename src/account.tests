import test_tabs { css, open_tab }
import server/scenarios { Reply, anonymous, checkpoint, wait }
import ./helpers/accounts { mailed_code, new_member, sign_in_by_form, signed_in }
import ./main { play }
import ./people

fn post_join(name: Str, code: Text?) -> Reply {
  anonymous().post_call(Server.account.join(name, "{name}@example.com", "a-password", code))
}

test "signing in takes the right password, which its owner can change" with scenarios, test_tabs {
  play(() => {
    (_, tab) = (new_member("ann"), open_tab("/"))
    sign_in_by_form(tab, "ann", "a-wrong-one")
    expect tab.is_visible("Those details don't match an account.")
    sign_in_by_form(tab, "ann", "a-password")
    tab.visit("/account")
    tab.type("Current password", "a-password")
    tab.type("New password", "another-password")
    tab.click("Change password")
    expect tab.is_visible("Your password has been changed.")
  })
}

test "nobody joins without the code that was mailed to their address" with scenarios {
  play(() => {
    since = checkpoint()
    _ = post_join("ann", none)
    code = if anyone_may_join { mailed_code("ann", since) } else { "" }
    refusal = if anyone_may_join { "That code is wrong" } else { "You need an invitation" }
    expect post_join("bo", code).contains(refusal)
    expect anonymous().send(Server.account.sign_in("bo@example.com", "a-password")) fails _
  })
}

test "a visitor is told to ask for an invitation, and can't join without one"
    with scenarios, test_tabs {
  play(() => {
    (admin, tab, since) = (signed_in("admin"), open_tab("/"), checkpoint())
    expect tab.is_visible("New here? Ask a product manager to invite you.")
    expect tab.texts(css("button, a")) == ["Sign in", "Forgot your password?"]

    code = each(none, some(Text("123456")))
    joining = Server.account.join("Asha", "asha@example.com", "a-password", code)
    expect anonymous().send(joining) fails e
      and (e.kind, e.message) == (:forbidden, "You need an invitation to join.")
    wait(1m)
    expect since.outgoing_calls("MAIL").is_empty()
    expect admin.send(Server.people.list()).map(it => it.name) == ["Admin"]
    expect anonymous().send(Server.account.sign_in("asha@example.com", "a-password")) fails _
  })
}
