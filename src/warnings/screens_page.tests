// The warnings that a manager is owed before a screen is deleted.
import calls { Edit }
import test_tabs { css }
import server/scenarios { wait }
import ../../share/board { Note }
import ../helpers/lookups { board_of, language_named, waiting }
import ../helpers/refusals { press, question }
import ../helpers/requests { add_screen, announce_for, move_now, prepare }
import ../helpers/teams { Team, sample_team }
import ../main { play }
import ../screens { ScreenDetails }

with scenarios, test_tabs

test "a manager is told of a screen's new area before they delete it" {
  set_time_limit(2m)
  play(() => {
    Team { priya, kiran, .. } = sample_team(meena_leads: "Tamil")
    wallet = add_screen(kiran, "Wallet")
    (tab, was) = (kiran.open_tab("/screens"), ScreenDetails { name: "Wallet" })
    edited = ScreenDetails { ..was, area: "Payments" }
    _ = priya.send(Server.screens.update(wallet, Edit.of(was, edited)))
    wait(15s)
    expect press(tab, ["Delete Wallet", "Delete"]) == [
      "“Wallet” has been edited since you saw it, and is now called “Wallet”, in Payments. Nothing was saved.",
    ]
    expect board_of(kiran).screens.size == 19
    expect press(tab, ["Delete Wallet", "Delete"]).is_empty() and board_of(kiran).screens.size == 18
  })
}

test "a screen isn't deleted with a change that came while the manager was being asked" {
  set_time_limit(2m)
  play(() => {
    Team { priya, kiran, meena } = sample_team(meena_leads: "Tamil")
    _ = add_screen(kiran, "Wallet")
    announce_for(kiran, "Cart", note: "Adds a coupon box")
    tab = kiran.open_tab("/screens")
    tab.click("Delete Wallet")
    move_now(priya, "Cart", "Wallet")
    prepare(meena, "Tamil", "Wallet")
    wait(15s)
    before = board_of(kiran)
    expect press(tab, ["Delete"]) == [
      "“Wallet” now has a change waiting that you weren't asked about: “Adds a coupon box”, prepared in Tamil. Nothing was saved.",
    ]
    expect board_of(kiran) == before

    tab.click("Delete Wallet")
    expect question(tab)
      .ends_with("Its waiting change goes too: “Adds a coupon box”, prepared in Tamil.")
    expect press(tab, ["Delete"]).is_empty() and board_of(kiran).screens.size == 18
    expect waiting(kiran).is_empty() and language_named(kiran, "Tamil").prepared.is_empty()
  })
}

test "the longest note fits a phone, in the question and in its refusal" {
  set_time_limit(2m)
  play(() => {
    Team { kiran, meena, .. } = sample_team(meena_leads: "Tamil")
    _ = add_screen(kiran, "Wallet")
    announce_for(kiran, "Wallet", note: Note.of("W".repeat(200)) else panic("200 fit"))
    tab = kiran.open_tab("/screens")
    tab.resize(320, 640)
    tab.click("Delete Wallet")
    expect not tab.overflows_horizontally(css("dialog[open]"))
    prepare(meena, "Tamil", "Wallet")
    tab.click("Delete")
    expect tab.screen().contains("The marks on the change to “Wallet” have changed")
    expect not tab.overflows_horizontally(css("#notices"))
  })
}
