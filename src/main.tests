// Scenes run the real main on a simulated network, disk and clock.
import test_tabs { BrowserTab, css, open_tab, role }
import server/scenarios { TestClient, checkpoint, wait }
import ./account
import ./helpers/accounts { mailed_code, sign_in_by_form, signed_in }
import ./helpers/lookups { board_of }
import ./helpers/pages { add_step }
import ./helpers/teams { with_sample }

// Starts the server and runs a scene. Put any settings that the server needs here, as in "LIMIT=5".
pub fn play(scene: fn()) {
  settings: [Str] = [
    "ADMIN_EMAIL=admin@example.com",
    "ADMIN_PASSWORD=a-password",
    "SMTP={scenarios.mail_relay_address("smtp")}",
    "MAIL_FROM=app@example.com",
    "SITE_URL=https://app.example",
  ]

  scenarios.run(main, settings: settings, scene)
}

test "the first admin has the name that the settings give" with scenarios {
  settings: [Str] = [
    "ADMIN_NAME=Priya Nair",
    "ADMIN_EMAIL=priya@example.com",
    "ADMIN_PASSWORD=a-password",
  ]
  scenarios.run(main, settings: settings, () => {
    expect signed_in("priya").send(Server.account.me()).name == "Priya Nair"
  })
}

test "the steps in README.md lead from an empty board to complete journeys"
    with scenarios, test_tabs {
  set_time_limit(2m)
  settings: [Str] = [
    "ADMIN_NAME=Priya",
    "ADMIN_EMAIL=priya@example.com",
    "ADMIN_PASSWORD=just-for-trying",
    "SMTP={scenarios.mail_relay_address("smtp")}",
    "MAIL_FROM=app@example.com",
    "SITE_URL=https://app.example",
  ]
  scenarios.run(main, settings: settings, () => {
    (office, since) = (open_tab("/"), checkpoint())
    tamil = css(".language-card h2 a", text: "Tamil")
    sign_in_by_form(office, "priya", "just-for-trying")
    office.click("Load a sample app")
    expect office.texts(css(".score"))[2] == "4 of 8 journeys complete"
    office.click("People")
    office.type("Their name", "Meena")
    office.type("Their email", "meena@example.com")
    for target in ["Invite", "Board", tamil, "Leads and launch"] { office.click(target) }
    office.type(role(:field, "Leads"), "Meena")
    office.click(role(:option))

    desk = open_tab("/reset#{mailed_code("meena", since)}", browser: "private")
    desk.type("Password", "just-for-trying")
    for button in ["Set password", "Sign in with it"] { desk.click(button) }
    sign_in_by_form(desk, "meena", "just-for-trying")
    desk.click(tamil)
    expect desk.texts(css(".stats dd")) == ["4 of 8", "7", "15 of 18"]
    expect desk.texts(css(".ranking h3, .gain"))[..2] == ["UPI payment", "Completes 2 journeys"]

    incomplete = css(".route:has(.verdict .danger) h2")
    others: List<Text> = ["Sign up", "Return for a refund"]
    expect desk.texts(incomplete) == ["Search and pay by UPI", "Use a festival offer"] + others
    desk.click("Mark ready: UPI payment")
    expect desk.texts(incomplete) == others
    expect desk.texts(css(".stats dd")) == ["6 of 8", "3", "16 of 18"]
  })
}

// ## Work that hasn't been saved

// The forms that sit on a page. Those in a dialog are short, and block the way to any other page.
type Form = new_screen | new_journey | journey | language
type Detour = reload | link_and_back | link_and_address | closed_tab

// Opens the form, and enters something in each of its parts.
fn begin(manager: TestClient, form: Form) -> BrowserTab {
  board = board_of(manager)
  tab = manager.open_tab(match form {
    :new_screen => "/screens"
    :new_journey => "/new-journey"
    :journey => "/journeys/{board.journeys[0].id}/edit"
    :language => "/languages/{board.languages[0].id}?tab=settings"
  })

  tab.type(css("form input[required]"), "Half done")
  match form {
    :new_screen => tab.type("Its area (optional)", "Offers")
    :language => tab.type("Launch date (optional)", "2027-08-15")
    :new_journey | :journey => {
      for typed in ["help", "reviews", "cart"] { add_step(tab, typed) }
      tab.click("Remove step 2")
    }
  }

  tab
}

fn entries(tab: BrowserTab, form: Form) -> List<Text> {
  [tab.value(css("form input[required]"))] + match form {
    :new_screen => [tab.value("Its area (optional)")]
    :language => [tab.value("Launch date (optional)")]
    :new_journey | :journey => tab.texts(css(".step-name"))
  }
}

test "what's in a form isn't lost, however its page is left" with scenarios, test_tabs {
  set_time_limit(3m)
  (form, detour) = (each(Form.all), each(Detour.all))
  play(() => {
    admin = with_sample()
    var tab = begin(admin, form)
    (address, entered) = (tab.address(), entries(tab, form))
    wait(2s)
    match detour {
      :reload => tab.reload()
      :link_and_back => {
        tab.click("Your account")
        tab.back()
      }
      :link_and_address => {
        tab.click("Your account")
        tab.visit(address)
      }
      :closed_tab => {
        tab.close()
        tab = admin.open_tab(address)
      }
    }

    wait(2s)
    if form is :language and detour is :link_and_address {
      // Here Stet quotes the text, and doesn't put it back over a saved value.
      expect tab.screen().contains("You had typed: “Half done 2027-08-15”")
    } else {
      expect entries(tab, form) == entered
    }
  })
}
