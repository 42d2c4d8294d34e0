import test_tabs { css }
import server/scenarios { TestClient, anonymous }
import ./account { signed_in }
import ./main { play }
import ./overview
import ./people { invited }

with scenarios

pub fn add_screen(manager: TestClient, name: Name, area: Area = "") -> ScreenId {
  manager.send(Server.screens.add(ScreenDetails { name, area }))
}

test "a manager lists screens, but not two with the same name" with test_tabs {
  play(() => {
    tab = invited("priya", :manager).0.open_tab("/")
    expect tab.is_visible("No screens have been listed yet.")
    tab.type("New screen", "Cart")
    tab.type("Its area (optional)", "Checkout")
    tab.click("Add screen")
    expect tab.texts(css("tbody td")) == ["Cart", "Checkout"] and tab.value("New screen") == ""

    tab.type("New screen", " CART ")
    tab.click("Add screen")
    expect tab.is_visible("There's already a screen called “Cart”.")
    tab.type("New screen", "  ")
    tab.click("Add screen")
    expect tab.is_visible("Enter a name of up to 60 characters.")
  })
}

test "a team member sees the screens but can't add one, and a visitor sees nothing" with test_tabs {
  play(() => {
    _ = add_screen(signed_in("admin"), "Cart")
    (bo, _) = invited("bo")
    tab = bo.open_tab("/")
    expect tab.is_visible("Cart") and not tab.is_visible("Add screen")
    expect add_screen(bo, "Pay") fails e and e.message == "Only a product manager can change that."
    expect anonymous().send(Server.overview.get()) fails e and e.kind is :signed_out
  })
}
