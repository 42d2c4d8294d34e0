import calls { CallError, Edit }
import server/scenarios { TestClient }
import ../share/board { Name, ScreenId }
import ./account { UserName }
import ./helpers/accounts { signed_in }
import ./helpers/lookups { board_of }
import ./helpers/requests { add_journey, add_language, add_screen, rename_language, rename_screen }
import ./helpers/teams { sample_team }
import ./journeys { JourneyDetails }
import ./main { play }
import ./people

with scenarios

type Kind = screen | journey | language | person

table Unseen  | text: Str {
  zero_width  | "\u{200B}"
  non_joiner  | "\u{200C}"
  joiner      | "\u{200D}"
  left_mark   | "\u{200E}"
  embedding   | "\u{202A}"
  soft_hyphen | "\u{AD}"
  selector    | "\u{FE0F}"
  control     | "\u{1}"
}

table Gap  | text: Str {
  space    | " "
  no_break | "\u{A0}"
  double   | "  "
}

// Each letter may be a capital, and may be followed by something that can't be seen.
data Disguise { letters: [(Bool, Unseen?); 8], gap: Gap }

fn Disguise.of(self, name: Str) -> Name {
  var typed = ""
  for char in name.chars {
    (is_capital, unseen) = @letters[typed.size % 8]
    letter = if is_capital { unicode.upper_char(char) } else { char }
    if char == ' ' { typed.add(@gap.text) } else { typed.push_char(letter) }
    typed.add(unseen?.text else "")
  }

  Name.of(typed) else panic("it's short")
}

// Returns "" if it's accepted.
fn refusal_of(manager: TestClient, kind: Kind, name: Name, step: ScreenId) -> Text {
  {
    match kind {
      :screen => _ = add_screen(manager, name)
      :journey => _ = add_journey(manager, name, [step])
      :language => _ = add_language(manager, name)
      :person => {
        address: Text = "person{manager.send(Server.people.list()).size}@example.com"
        manager.send(Server.people.invite(UserName(Text(name)), address, :member))
      }
    }
  } catch CallError(e) {
    return e.message
  }

  ""
}

test "a name is saved as it's typed, and another that reads the same is refused" (
  kind: Kind,
  first: Disguise,
  second: Disguise,
  unseen: Unseen,
) {
  play(() => {
    admin = signed_in("admin")
    (step, name) = (add_screen(admin, "Cart"), first.of("Old मराठी"))
    expect refusal_of(admin, kind, name, step) == ""
    expect refusal_of(admin, kind, second.of("Old मराठी"), step).contains(name)
    expect refusal_of(admin, kind, second.of("Old मरठी"), step) == ""

    // A person's name has a type of its own, which already refuses some of these.
    blank = Name.of("{unseen.text}{first.gap.text}") else panic("it's short")
    expect (kind is :person and UserName.of(blank) is none)
      or refusal_of(admin, kind, blank, step) == "Enter a name that can be seen."
    expect refusal_of(admin, :language, first.of("English"), step).contains("already in English")
  })
}

fn rename_journey(manager: TestClient, from: Str, to: Name) {
  journey = board_of(manager).journeys.first_where(it => it.name == from)
    else panic("no journey has that name")
  was = JourneyDetails { name: journey.name, steps: journey.steps }
  renamed = JourneyDetails { ..was, name: to }
  _ = manager.send(Server.journeys.update(journey.id, Edit.of(was, renamed)))
}

test "a new name may read as its own did, or as one of another kind, but not as a neighbor's" {
  play(() => {
    kiran = sample_team(meena_leads: "Tamil").kiran
    before = board_of(kiran)
    expect rename_screen(kiran, "Cart", "home ") fails e
      and (e.message, e.field) == ("There's already a screen called “Home”.", "name")
    expect rename_journey(kiran, "Sign up", "TRACK AN ORDER") fails e
      and (e.message, e.field) == ("There's already a journey called “Track an order”.", "name")
    expect rename_language(kiran, "Odia", "tamil") fails e
      and (e.message, e.field) == ("Tamil is already on the board.", "name")

    unreadable = "Enter a name that can be seen."
    expect rename_screen(kiran, "Cart", "\u{200B}") fails e and e.message == unreadable
    expect rename_journey(kiran, "Sign up", "\u{200B}") fails e and e.message == unreadable
    expect rename_language(kiran, "Odia", "\u{200B}") fails e and e.message == unreadable
    expect board_of(kiran) == before

    rename_screen(kiran, "Cart", "CART")
    rename_journey(kiran, "Sign up", "SIGN UP")
    rename_language(kiran, "Odia", "ODIA")
    _ = add_screen(kiran, "Sign up")
    now = board_of(kiran)
    expect [now.screens[8].name, now.journeys[4].name, now.languages[5].name, now.screens[18].name]
      == ["CART", "SIGN UP", "ODIA", "Sign up"]
  })
}
