// What the pages show. Each figure here was worked out by hand from src/sample.stet.
import test_tabs { css, role }
import server/scenarios { TestClient, becomes_true, wait }
import ../share/board { Area, Name, Note, Steps }
import ./helpers/accounts { appoint, new_lead, new_member, signed_in }
import ./helpers/lookups { board_of, language_named, screen_named }
import ./helpers/pages { open_language }
import ./helpers/requests {
  add_journey, add_language, add_screen, announce_for, fall_back, mark, prepare, ship_now,
}
import ./helpers/teams { sample_team, with_sample }
import ./main { play }

with scenarios

test "each language's card has its figures, and the screen to translate next" with test_tabs {
  play(() => {
    tab = signed_in("admin").open_tab("/")
    expect tab.is_visible("Set up your board")
    tab.click("Load a sample app")
    expect tab.texts(css(".language-card h2"))
      == ["Hindi", "Marathi", "Tamil", "Bengali", "Konkani", "Odia"]
    expect tab.texts(css(".score")) == [8, 2, 4, 0, 1, 0].map(n => "{n} of 8 journeys complete")
    expect tab.count(css(".meter .filled")) == 15
    expect tab.texts(css(".language-card header .badge")) == [
      "Every journey complete",
      "Launch in 12 days",
      "Launch in 26 days",
      "Launch in 54 days",
      "Launch in 96 days",
    ]
    expect tab.texts(css(".counts")) == [
      "0 switches · 18 of 18 screens ready",
      "10 switches · 13 of 18 screens ready",
      "7 switches · 15 of 18 screens ready",
      "17 switches · 10 of 18 screens ready",
      "23 switches · 8 of 18 screens ready",
      "0 of 18 screens ready",
    ]
    expect tab.texts(css(".next")) == [
      "Every screen is ready.",
      "Next: Payment options completes 3 journeys",
      "Next: UPI payment completes 2 journeys",
      "Next: Delivery address completes 1 journey",
      "Next: Track order completes 1 journey",
      "Next: Home",
    ]
    expect tab.texts(css(".language-card footer small"))
      == List<Text>.filled(5, "Led by Admin") + ["No lead yet"]
  })
}

test "a team member's board follows a lead's work, and has no buttons for planning" with test_tabs {
  play(() => {
    tab = new_member("bo").open_tab("/")
    expect not tab.is_visible("Load a sample app") and not tab.is_visible("Add a language")
    admin = with_sample()
    payment = screen_named(admin, "Payment options").id
    mark(admin, language_named(admin, "Marathi").id, [payment], true)
    expect becomes_true(15s, () => tab.is_visible("5 of 8 journeys complete"))
    expect not tab.is_visible("Yours")
  })
}

test "a lead's own language comes first" with test_tabs {
  play(() => {
    tab = new_lead("meena", language_named(with_sample(), "Tamil").id).open_tab("/")
    expect tab.texts(css(".language-card h2"))[..3] == ["Tamil", "Hindi", "Marathi"]
    expect tab.texts(css(".language-card footer .badge")) == ["Yours"]
  })
}

test "a language's launch is counted down to, and flagged once it has passed" with test_tabs {
  play(() => {
    tab = signed_in("admin").open_tab("/")
    for (name, day) in [
      ("Urdu", "2027-02-26"), ("Bodo", "2027-03-01"), ("Dogri", "2027-03-31"), ("Odia", ""),
    ] {
      tab.click("Add a language")
      tab.type("Language", name)
      tab.type("Launch date (optional)", day)
      tab.click("Add language")
      expect tab.texts(css("h1")) == [name]
      tab.click("Board")
    }

    expect tab.texts(css(".language-card .badge"))
      == ["3 days past launch", "Launch is today", "Launch in 30 days"]
    expect tab.texts(css(".badge.danger")) == ["3 days past launch"]
    expect tab.texts(css(".badge.warning")) == ["Launch is today"]
  })
}

// ## A language's page

test "a lead finds out the launch date with only a keyboard" with test_tabs {
  play(() => {
    tab = open_language(new_lead("meena", language_named(with_sample(), "Tamil").id), "Tamil")
    tab.focus("Sign out")
    tab.press("tab")
    wait(1s)
    expect tab.texts(role(:tooltip)) == ["Mar 27, 2027"]
  })
}

test "each journey is drawn in the languages that a shopper would see" with test_tabs {
  play(() => {
    tab = open_language(with_sample(), "Konkani")
    expect tab.is_visible("Led by Admin · Falls back on Marathi, then English")
    expect tab.texts(css(".stats dd")) == ["1 of 8", "23", "8 of 18"]
    expect tab.texts(css(".verdict .badge")) == [
      "6 switches", "3 switches", "5 switches", "5 switches", "Complete", "1 switch", "1 switch",
      "2 switches",
    ]
    expect tab.count(css(".link.switch")) == 23

    // Reviews is ready in Hindi, which is Marathi's fallback but not Konkani's.
    expect tab.texts(css(".route:nth-child(4) .lanes span")) == ["Konkani", "Marathi", "English"]
    expect tab.texts(css(".route:nth-child(4) .stop")) == [
      "Search in Konkani",
      "Search results in Marathi",
      "Product page in Konkani",
      "Reviews in English",
      "Search results in Marathi",
      "Product page in Konkani",
      "Cart in Konkani",
    ]
    expect tab.texts(css(".route:nth-child(4) .verdict small")) == ["2 screens to go"]
  })
}

test "each stop is drawn in its language's lane" with test_tabs {
  play(() => {
    // In Konkani the last journey goes through every lane. Tamil has no lane for a fallback.
    (name, route, expected) = each(("Konkani", 8, [0, 1, 2]), ("Tamil", 5, [0, 1, 0]))
    tab = open_language(with_sample(), name)
    lanes = tab.bounding_boxes(css(".route:nth-child({route}) .lanes span"))
    for step, dot in tab.bounding_boxes(css(".route:nth-child({route}) .dot")) {
      expect lanes.find_where(lane => lane.y < dot.y < lane.y + lane.height) == expected[step]
    }
  })
}

test "the line runs from each stop to the next" with test_tabs {
  play(() => {
    (name, route) = each(("Konkani", 1), ("Tamil", 5))
    tab = open_language(with_sample(), name)
    dots = tab.bounding_boxes(css(".route:nth-child({route}) .dot"))
    lines = tab.bounding_boxes(css(".route:nth-child({route}) .link path"))
    expect lines.size == dots.size - 1
    for step, line in lines {
      (from, to) = (dots[step], dots[step + 1])

      // A line's box leaves out some of its thickness, so this allows half a dot either way.
      top = min(from.y, to.y) + from.height / 2.0
      expect (line.y - top).abs() < from.height / 2.0
      expect (line.height - (to.y - from.y).abs()).abs() < from.height / 2.0
    }
  })
}

test "a journey's drawing has nothing to scroll down to" with test_tabs {
  play(() => {
    tab = open_language(with_sample(), "Konkani")
    (map, dot) = (css(".route:first-child .map"), css(".route:first-child .stop:first-child .dot"))
    depth = tab.bounding_box(dot).y - tab.bounding_box(map).y
    tab.scroll_by(map, 0.0, 100.0)
    wait(1s)
    expect tab.bounding_box(dot).y - tab.bounding_box(map).y == depth
  })
}

test "a long journey's switches can be seen without scrolling sideways" with test_tabs {
  set_time_limit(2m)
  width = each(1280, 390)
  play(() => {
    admin = with_sample()
    ids = ["Home", "Search", "UPI payment"].map(name => screen_named(admin, name).id)
    steps = Steps.of(List.filled_by(38, i => ids[i % 2]) + [ids[2], ids[0]]) else panic("40 fit")
    (journey, bengali) = (add_journey(admin, "Browse", steps), language_named(admin, "Bengali").id)
    tab = admin.open_tab("/")
    tab.resize(width, 800)
    for address in ["/languages/{bengali}", "/journeys/{journey}"] {
      tab.visit(address)
      map: Text = ".map[aria-label='Browse in Bengali']"
      expect tab.texts(css("{map} .from-english .name")) == ["UPI payment"]
      (frame, name, dot) = (
        tab.bounding_box(css(map)),
        tab.bounding_box(css("{map} .from-english .name")),
        tab.bounding_box(css("{map} .from-english .dot")),
      )

      switches = tab.bounding_boxes(css("{map} .switch"))
      expect switches.size == 2 and switches.all(it => it.overlaps(dot))
      expect frame.x + frame.width <= F64(width)
      for part in switches + [name] {
        expect frame.x <= part.x and part.x + part.width <= frame.x + frame.width
      }
    }
  })
}

test "every stop and switch is in sight and in its lane, at any length and width" with test_tabs {
  set_time_limit(3m)
  width = each(320, 390, 700, 960, 1280)
  play(() => {
    admin = signed_in("admin")
    (tamil, longest) = (add_language(admin, "Tamil"), Name.of("Pay now ".repeat(8)[..60]))
    screens = [add_screen(admin, "Cart"), add_screen(admin, longest else panic("60 fit"))]
    mark(new_lead("meena", tamil), tamil, [screens[0]], true)

    // Each step but the first is a switch.
    lengths = [2, 7, 9, 10, 11, 21, 39, 40]
    for length in lengths {
      steps = Steps.of(List.filled_by(length, i => screens[i % 2])) else panic("40 fit")
      _ = add_journey(admin, Name.of("{length} steps") else panic("it's short"), steps)
    }

    tab = open_language(admin, "Tamil")
    tab.resize(width, 800)
    expect not tab.overflows_horizontally(css("html"))
    for length in lengths {
      map: Text = ".map[aria-label='{length} steps in Tamil']"
      (frame, labels) = (tab.bounding_box(css(map)), tab.bounding_boxes(css("{map} .lanes span")))
      [dots, switches, names] = [".dot", ".switch", ".name"].map(
        part => tab.bounding_boxes(css("{map} {part}"))
      ) else panic("there are three")
      expect (dots.size, switches.size) == (length, length - 1)
      for part in dots + switches + names {
        expect part.x >= labels[0].x + labels[0].width - 0.5
        expect part.x + part.width <= frame.x + frame.width + 0.5
      }

      for step, dot in dots {
        beside = labels.find_where(it => it.y < dot.y < it.y + it.height) else panic("no label")
        expect beside % 2 == step % 2
        expect step == 0
          or (switches[step - 1].overlaps(dot) and not names[step - 1].overlaps(names[step]))
      }
    }
  })
}

test "a journey that's wholly in the fallback says so, and isn't complete" with test_tabs {
  play(() => {
    admin = with_sample()
    odia = language_named(admin, "Odia").id
    fall_back(new_lead("bijay", odia), odia, language_named(admin, "Hindi").id)
    tab = open_language(admin, "Odia")
    expect tab.texts(css(".verdict .badge")) == List<Text>.filled(8, "All in Hindi")
    expect tab.texts(css(".stats dd")) == ["0 of 8", "—", "0 of 18"]
  })
}

test "an address of a language that's gone says so" with test_tabs {
  play(() => {
    expect signed_in("admin")
      .open_tab("/languages/gone")
      .is_visible("That language isn't on the board")
  })
}

test "the ranking lists each untranslated screen, and what it would do" with test_tabs {
  play(() => {
    tab = open_language(with_sample(), "Marathi")
    expect tab.texts(css(".ranking h3"))
      == ["Payment options", "Help chat", "Reviews", "Refund status", "Return request"]
    expect tab.texts(css(".gain")) == [
      "Completes 3 journeys",
      "Completes 1 journey",
      "Completes 1 journey",
      "Completes none by itself",
      "Completes none by itself",
    ]
    expect tab.texts(css(".reach")) == [
      "In 3 journeys · removes 6 switches",
      "In 1 journey · removes 1 switch",
      "In 1 journey · removes 2 switches",
      "In 1 journey · adds 1 switch",
      "In 1 journey",
    ]
  })
}

test "a team member previews screens, which saves nothing" with test_tabs {
  play(() => {
    _ = with_sample()
    tab = open_language(new_member("bo"), "Bengali")
    expect tab.count(css(".ranking li")) == 5
    tab.click("Show all 8")
    expect tab.count(css(".ranking li")) == 8

    // With the address done, UPI payment is all that the first journey lacks.
    tab.click("Preview Delivery address")
    tab.click("Preview UPI payment")
    expect tab.texts(css(".preview dd")) == ["0 → 2", "17 → 9"]
    expect tab.texts(css(".ranking h3"))[..2] == ["Track order", "Festival offers"]
    expect tab.count(css(".previewed")) == 4 and not tab.screen().contains("Mark")
    expect tab.texts(css(".stats dd")) == ["0 of 8", "17", "10 of 18"]

    tab.click("Stop previewing Delivery address")
    expect tab.texts(css(".preview dd")) == ["0 → 0", "17 → 13"]
    tab.click("End preview")
    expect tab.count(css(".link.switch")) == 17
  })
}

test "a preview ends when its tab is left" with test_tabs {
  play(() => {
    tab = open_language(sample_team(meena_leads: "Tamil").meena, "Tamil")
    tab.click("Preview UPI payment")
    expect tab.texts(css(".preview dd")) == ["4 → 6", "7 → 3"]
    for name in ["Checklist", "Journeys"] { tab.click(role(:tab, name)) }
    expect not tab.is_visible("End preview")
    expect tab.texts(css(".ranking h3")) == ["UPI payment", "OTP check", "Refund status"]
    expect tab.texts(css(".stats dd"))[0] == "4 of 8" and tab.count(css(".verdict .success")) == 4
  })
}

test "a lead marks what they previewed as ready, and undoes a slip" with test_tabs {
  play(() => {
    tab = open_language(with_sample(), "Marathi")
    tab.click("Preview Return request")

    // The rest are now ranked as if that were ready, so none can be marked by itself.
    expect not tab.is_visible("Mark ready: Refund status")
    tab.click("Preview Refund status")
    tab.click("Mark 2 screens ready")
    expect tab.texts(css(".stats dd")) == ["3 of 8", "9", "15 of 18"]
      and not tab.is_visible("End preview")

    // The next screen moves up into its place, and mustn't get the second click.
    tab.double_click("Mark ready: Payment options")
    expect tab.texts(css(".stats dd")) == ["6 of 8", "3", "16 of 18"]
    tab.click("Undo")
    expect tab.texts(css(".stats dd")) == ["3 of 8", "9", "15 of 18"]
  })
}

// ## A journey in every language

test "the board has every journey in every language" with test_tabs {
  play(() => {
    tab = with_sample().open_tab("/")
    cells = tab.texts(css(".miniature"))
    expect cells.size == 48 and cells.count(text => text == "Complete") == 15
    expect cells[..6]
      == ["Complete", "2 switches", "2 switches", "4 switches", "6 switches", "All in English"]
    expect tab.count(role(:img, "Konkani, Marathi, English")) == 1

    // Marathi uses Hindi at 3 payment steps and 4 others, and Konkani uses Marathi at 10 steps.
    expect tab.count(css(".miniature .from-fallback")) == 17
  })
}

test "a journey's page draws it in each language, and only a manager can edit it" with test_tabs {
  play(() => {
    _ = with_sample()
    tab = new_member("bo").open_tab("/journeys")
    expect tab.texts(css(".complete-in"))[3..6] == [
      "Complete in Hindi and Tamil",
      "Complete in Hindi, Marathi, and Konkani",
      "Complete in Hindi, Marathi, and Tamil",
    ]
    expect tab.texts(css(".journey:last-child li")) == ["My orders", "Track order", "Help chat"]
    expect not tab.is_visible("Add a journey")

    tab.click("Ask about a late order")
    expect tab.texts(css(".stop:last-child"))
      == ["Hindi", "Hindi", "Tamil", "English", "English", "English"].map(
        name => "Help chat in {name}"
      )
    expect tab.texts(css(".verdict .badge"))
      == ["Complete", "1 switch", "Complete", "1 switch", "2 switches", "All in English"]
    expect not tab.is_visible("Edit journey")
  })
}

test "the list of screens counts each one's journeys, and says what each language shows"
    with test_tabs {
  play(() => {
    _ = with_sample()
    tab = new_member("bo").open_tab("/screens")
    tab.type(css("input[type=search]"), "reviews")
    wait(1s)
    expect tab.texts(css("tbody td"))
      == ["Reviews", "Discovery", "Ready", "Hindi", "Ready", "English", "English", "English", "1"]

    // One journey visits this screen twice.
    tab.type(css("input[type=search]"), "product")
    wait(1s)
    expect tab.texts(css("tbody td:last-child")) == ["4"]
  })
}

// ## Every page

// The address of each page that draws the board, for its second language and its first journey.
fn every_page(person: TestClient) -> List<Text> {
  board = board_of(person)
  (language, journey) = (board.languages[1].id, board.journeys[0].id)
  tabs = ["journeys", "checklist", "fallback", "history", "settings"]
  tabs.map(tab => "/languages/{language}?tab={tab}")
    + ["/", "/screens", "/changes", "/people"]
    + ["/journeys", "/journeys/{journey}", "/journeys/{journey}/edit"]
}

test "nothing is only in a tooltip that the keyboard can't reach" with test_tabs {
  set_time_limit(2m)
  play(() => {
    admin = with_sample()
    tab = admin.open_tab("/")
    for address in every_page(admin) {
      tab.visit(address)

      // What a stop's or a miniature's tooltip says is drawn in full on the journey's page.
      expect tab.texts(css("[data-tip]:not(a, button, [tabindex], .stop, .miniature *)")) == []
    }
  })
}

test "nothing spills out of a page or a drawing, even with the longest names" with test_tabs {
  set_time_limit(2m)
  width = each(390, 800, 1280)
  play(() => {
    admin = signed_in("admin")
    long = ["A", "B"].map(start => Name.of(start.pad_end(60, 'w')) else panic("60 fit"))
    languages = long.map(name => add_language(admin, name))
    screens =
      long.map(name => add_screen(admin, name, area: Area.of(name[..30]) else panic("30 fit")))
    _ = add_journey(admin, long[0], [screens[0], screens[1]])
    for id in languages { appoint(admin, id, "admin") }
    mark(admin, languages[0], screens, true)
    fall_back(admin, languages[1], languages[0])

    // In the second language, one screen is out of date and the other is at risk.
    mark(admin, languages[1], screens, true)
    note = Note.of("w".repeat(200)) else panic("200 fit")
    for name in long { announce_for(admin, name, note: note) }
    prepare(admin, long[0], long[0])
    ship_now(admin, [long[0]])

    tab = admin.open_tab("/")
    tab.resize(width, 800)
    for address in every_page(admin) {
      tab.visit(address)
      if address == "/changes" { tab.click("Pick {long[1]}") }
      expect (address, tab.overflows_horizontally(css("html"))) == (address, false)
      if not tab.is_visible(css(".map")) { continue }
      map = tab.bounding_box(css(".route:first-child .map"))
      for part in tab.bounding_boxes(css(".route:first-child .map *")) {
        expect part.y + part.height <= map.y + map.height
      }
    }
  })
}
