import test_tabs { css }
import server/scenarios { becomes_true, wait }
import ../share/board { ScreenId }
import ../share/sighting { Sighting }
import ./helpers/accounts { new_member, signed_in }
import ./helpers/lookups { board_of, screen_named }
import ./helpers/pages { add_step }
import ./helpers/requests { add_journey, add_screen, race, winner_of }
import ./helpers/teams { with_sample }
import ./main { play }
import ./screens

with scenarios

test "a journey keeps its steps in order, and needs a name of its own and real screens" {
  play(() => {
    admin = signed_in("admin")
    (cart, pay) = (add_screen(admin, "Cart"), add_screen(admin, "Pay"))
    _ = add_journey(admin, "Buy", [pay, cart, pay])
    expect board_of(admin).journeys[0].steps == [pay, cart, pay]
    expect add_journey(admin, "buy", [cart]) fails e
      and e.message == "There's already a journey called “Buy”."
    expect add_journey(admin, "Stray", [cart, ScreenId("nowhere")]) fails e
      and e.message.starts_with("One of those screens has been deleted.")
  })
}

test "a screen can't be deleted until no journey visits it" {
  play(() => {
    admin = signed_in("admin")
    _ = add_journey(admin, "Buy", [add_screen(admin, "Cart")])
    deleting = Server.screens.delete(Sighting.of(screen_named(admin, "Cart")))
    expect admin.send(deleting) fails e
      and e.message == "“Cart” is a step of “Buy”. Take it out of that journey first."
    admin.send(Server.journeys.delete(Seen.of(board_of(admin).journeys[0])))
    admin.send(deleting)
    expect board_of(admin).screens.is_empty()
  })
}

test "of deleting a screen and adding a journey through it at once, exactly one works" {
  play(() => {
    (admin, priya) = (signed_in("admin"), new_member("priya", :manager))
    details = JourneyDetails { name: "Buy", steps: [add_screen(admin, "Cart")] }
    deleting = Server.screens.delete(Sighting.of(screen_named(admin, "Cart")))
    _ = winner_of(race([admin.new_call(deleting), priya.new_call(Server.journeys.add(details))]))
    after = board_of(admin)
    expect after.screens.size == after.journeys.size
  })
}

test "a journey isn't changed by a team member, or from a page that's behind" {
  play(() => {
    (admin, bo) = (signed_in("admin"), new_member("bo"))
    (cart, pay) = (add_screen(admin, "Cart"), add_screen(admin, "Pay"))
    id = add_journey(admin, "Buy", [cart])
    was = JourneyDetails { name: "Buy", steps: [cart] }
    editing = Server.journeys.update(id, Edit.of(was, JourneyDetails { ..was, steps: [cart, pay] }))
    deleting = Server.journeys.delete(Seen.of(board_of(admin).journeys[0]))
    expect add_journey(bo, "Mine", [cart]) fails e and e.kind is :forbidden
    expect bo.send(editing) fails e and e.kind is :forbidden
    expect bo.send(deleting) fails e and e.kind is :forbidden

    _ = admin.send(Server.journeys.update(id, Edit.of(was, JourneyDetails { ..was, steps: [pay] })))
    expect admin.send(editing) fails e and e.code == "changed_elsewhere"
    expect admin.send(deleting) fails e and e.code == "changed_elsewhere"
    expect board_of(bo).journeys[0].steps == [pay]
  })
}

// ## Through the page

test "a manager builds a journey step by step, reorders it and deletes it" with test_tabs {
  play(() => {
    admin = signed_in("admin")
    for name in ["Search", "Product", "Pay"] { _ = add_screen(admin, name) }
    tab = admin.open_tab("/journeys")
    tab.click("Add a journey")
    tab.type("Name", "Buy")
    tab.click("Save journey")
    expect tab.is_visible("Give the journey from 1 to 40 steps.")

    for typed in ["sea", "prod", "sea", "pay"] { add_step(tab, typed) }
    tab.click("Save journey")
    expect tab.is_visible("Search → Product → Search → Pay")

    tab.click("Edit journey")
    tab.click("Remove step 1")
    tab.focus(css("form li:first-child button:first-child"))
    for key in ["space", "down", "space"] { tab.press(key) }
    tab.click("Save journey")
    expect tab.is_visible("Search → Product → Pay")

    tab.click("Edit journey")
    tab.click("Delete journey")
    tab.click("Delete")
    expect tab.is_visible("No journeys have been listed yet.")
  })
}

test "a manager who goes off to add a missing screen still has their steps" with test_tabs {
  play(() => {
    tab = with_sample().open_tab("/new-journey")
    tab.type("Name", "Pay later")
    for typed in ["cart", "payment options"] { add_step(tab, typed) }
    tab.type("Add a step", "emi")
    expect tab.is_visible("No screen has that name. Add it on the Screens page first.")
    tab.click("Screens")
    tab.type("New screen", "EMI plans")
    tab.click("Add screen")
    tab.click(css("nav a", text: "Journeys"))
    tab.click("Add a journey")
    expect tab.texts(css(".step-name")) == ["Cart", "Payment options"]

    add_step(tab, "emi")
    tab.click("Save journey")
    expect tab.texts(css("h1")) == ["Pay later"]
    expect tab.texts(css(".route:first-child .name")) == ["Cart", "Payment options", "EMI plans"]
  })
}

test "a form starts afresh once it's been saved or canceled" with test_tabs {
  play(() => {
    admin = signed_in("admin")
    id = add_journey(admin, "Buy", ["Search", "Cart"].map(name => add_screen(admin, name)))
    (is_new, button) = (each(true, false), each("Save journey", "Cancel"))
    address: Text = if is_new { "/new-journey" } else { "/journeys/{id}/edit" }
    tab = admin.open_tab(address)
    tab.type("Name", "Browse")
    add_step(tab, "cart")
    tab.click(button)
    tab.visit(address)
    wait(2s)
    expect tab.count(css(".step-name"))
      == if is_new { 0 } else if button == "Cancel" { 2 } else { 3 }
    expect (tab.value("Name") == "Browse") == (not is_new and button != "Cancel")
  })
}

test "a manager can still read what they typed for a journey that's just been deleted"
    with test_tabs {
  play(() => {
    admin = signed_in("admin")
    id = add_journey(admin, "Buy", [add_screen(admin, "Cart")])
    tab = admin.open_tab("/journeys/{id}/edit")
    tab.type("Name", "Buy it again")
    admin.send(Server.journeys.delete(Seen.of(board_of(admin).journeys[0])))
    expect becomes_true(15s, () => tab.is_visible("That journey isn't on the board"))
    expect becomes_true(5s, () => tab.screen().contains("Buy it again"))
  })
}

test "a journey is drawn in each language before it's saved, and a team member gets no form"
    with test_tabs {
  play(() => {
    tab = with_sample().open_tab("/new-journey")
    for typed in ["cart", "payment options", "upi"] { add_step(tab, typed) }
    expect tab.texts(css(".miniature"))
      == ["Complete", "2 switches", "1 switch", "1 switch", "2 switches", "All in English"]
    expect new_member("bo").open_tab("/new-journey").texts(css("h1"))
      == ["Only a product manager can change that."]
  })
}

test "of two managers who edit the same steps, the second sees the first's and chooses"
    with test_tabs {
  play(() => {
    (admin, priya) = (signed_in("admin"), new_member("priya", :manager))
    id = add_journey(admin, "Buy", ["Search", "Cart", "Pay"].map(name => add_screen(admin, name)))
    (first, second) = (admin.open_tab("/journeys/{id}/edit"), priya.open_tab("/journeys/{id}/edit"))
    first.click("Remove step 1")
    second.click("Remove step 3")
    first.click("Save journey")
    second.click("Save journey")
    expect becomes_true(15s, () => second.is_visible("Saved now: Cart → Pay"))
    second.click("Keep mine")
    second.click("Save journey")
    expect second.is_visible("Search → Cart")
  })
}
