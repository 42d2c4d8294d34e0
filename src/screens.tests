import test_tabs { css }
import server/scenarios { anonymous }
import ./helpers/accounts { new_member, signed_in }
import ./helpers/lookups { board_of, screen_named }
import ./helpers/requests { add_screen }
import ./main { play }

with scenarios

test "a manager lists screens, but not two with the same name" with test_tabs {
  play(() => {
    tab = new_member("priya", :manager).open_tab("/screens")
    expect tab.is_visible("No screens have been listed yet.")
    tab.type("New screen", "Cart")
    tab.type("Its area (optional)", "Checkout")
    tab.click("Add screen")
    expect tab.texts(css("tbody td")) == ["Cart", "Checkout", "0", ""]
      and tab.value("New screen") == ""

    tab.type("New screen", " CART ")
    tab.click("Add screen")
    expect tab.is_visible("There's already a screen called “Cart”.")
    tab.type("New screen", "  ")
    tab.click("Add screen")
    expect tab.is_visible("Enter a name of up to 60 characters.")
  })
}

test "a team member sees the screens but can't add one, and a visitor sees nothing" with test_tabs {
  play(() => {
    _ = add_screen(signed_in("admin"), "Cart")
    bo = new_member("bo")
    tab = bo.open_tab("/screens")
    expect tab.is_visible("Cart") and not tab.is_visible("Add screen")
    expect add_screen(bo, "Pay") fails e and e.message == "Only a product manager can change that."
    expect board_of(anonymous()) fails e and e.kind is :signed_out
  })
}

test "a manager renames a screen, and deletes it once they've confirmed that" with test_tabs {
  play(() => {
    admin = signed_in("admin")
    _ = add_screen(admin, "Cart")
    tab = admin.open_tab("/screens")
    tab.click("Edit Cart")
    tab.type("Name", "Bag")
    tab.type("Area", " Checkout ")
    tab.click("Save")
    tab.click("Delete Bag")
    tab.click("Cancel")
    expect tab.is_visible("Bag") and not tab.is_visible("Cart")
    tab.click("Delete Bag")
    tab.click("Delete")
    expect tab.is_visible("No screens have been listed yet.")
  })
}

test "a screen isn't edited or deleted by a team member, or from a page that's behind" {
  play(() => {
    (admin, bo) = (signed_in("admin"), new_member("bo"))
    id = add_screen(admin, "Cart")
    deleting = Server.screens.delete(Sighting.of(screen_named(admin, "Cart")))
    (cart, bag) = (ScreenDetails { name: "Cart" }, ScreenDetails { name: "Bag" })
    expect bo.send(deleting) fails e and e.kind is :forbidden
    expect bo.send(Server.screens.update(id, Edit.of(cart, bag))) fails e and e.kind is :forbidden

    _ = admin.send(Server.screens.update(id, Edit.of(cart, bag)))
    late_edit = Server.screens.update(id, Edit.of(cart, ScreenDetails { name: "Basket" }))
    expect admin.send(late_edit) fails e and e.code == "changed_elsewhere"
    expect admin.send(deleting) fails e
      and e.message
        == "“Cart” has been edited since you saw it, and is now called “Bag”, in no area. Nothing was saved."

    admin.send(Server.screens.delete(Sighting.of(screen_named(admin, "Bag"))))
    expect admin.send(late_edit) fails e and e.message == "That screen has been deleted."
  })
}

test "a stray space doesn't make a second area" {
  play(() => {
    admin = signed_in("admin")
    _ = add_screen(admin, "Cart", area: "Checkout")
    _ = add_screen(admin, "Pay", area: " Checkout ")
    expect board_of(admin).areas().size == 1
  })
}
