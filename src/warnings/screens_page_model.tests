// Deleting a screen against a plain model, on generated work by other people before the question
// opens and while it's open.
import test_tabs
import server/scenarios { TestClient, wait }
import ../../share/board { Name, Note }
import ../helpers/accounts { appoint, new_member, signed_in }
import ../helpers/lookups { board_of }
import ../helpers/refusals { leave_for, press, question }
import ../helpers/requests {
  add_language, add_screen, announce_for, calling_off, move_now, prepare, rename_screen, ship_now,
}
import ../main { play }

with scenarios, test_tabs

type Tongue = hindi | tamil

// Those that can't be done just then are left out.
type Work = announce | move_here | move_away | call_off | ship | prepare(Tongue) | rename
type Works = [Work; 3]

data ModelChange { note: Note, prepared_in: List<Text> = [] }

data Model {
  name: Name = "Wallet",
  is_renamed: Bool = false,
  change: ModelChange? = none,
  announced: Int = 0,
}

fn happen(edit model: Model, admin: TestClient, work: Work) {
  match (work, copy model.change) {
    (:announce | :move_here, none) => {
      model.announced += 1
      note = Note.of("Draft {model.announced}") else panic("it's short")
      announce_for(admin, if work is :announce { model.name } else { "Cart" }, note: note)
      if work is :move_here { move_now(admin, "Cart", model.name) }
      model.change = ModelChange { note }
    }
    (:move_away, some(change)) if change.prepared_in.is_empty() => {
      move_now(admin, model.name, "Cart")
      ship_now(admin, ["Cart"])
      model.change = none
    }
    (:call_off | :ship, some(_)) => {
      if work is :ship {
        ship_now(admin, [model.name])
      } else {
        admin.send(calling_off(board_of(admin), model.name))
      }

      model.change = none
    }
    (:prepare(tongue), some(change)) => {
      is_ready = not change.prepared_in.has(tongue.name)
      prepare(admin, tongue.name, model.name, is_ready: is_ready)
      others = change.prepared_in.filter(it => it != tongue.name)
      prepared_in = if is_ready { (others + [tongue.name]).sorted() } else { others }
      model.change = ModelChange { ..change, prepared_in }
    }
    (:rename, _) => {
      was = replace(edit model.name, if model.name == "Wallet" { "Purse" } else { "Wallet" })
      rename_screen(admin, was, model.name)
      model.is_renamed = true
    }
    else => return
  }

  wait(2s)
}

fn words_for(change: ModelChange?) -> Text {
  it = change else return "no change waiting"
  languages: Text = if it.prepared_in.is_empty() {
    "no language"
  } else {
    it.prepared_in.join(" and ")
  }

  "“{it.note}”, prepared in {languages}"
}

test "a screen is deleted with just the change and marks that its question gave" (
  earlier: Works,
  meanwhile: Works,
) {
  set_time_limit(2m)
  play(() => {
    admin = signed_in("admin")
    for tongue in Tongue.all { appoint(admin, add_language(admin, tongue.name), "admin") }

    for name in [Name("Wallet"), "Cart", "Spare"] { _ = add_screen(admin, name) }
    tab = new_member("kiran", :manager).open_tab("/screens")
    var model = Model {}
    for work in earlier { happen(edit model, admin, work) }

    // Neither time nor another decision makes any difference.
    leave_for(tab, 11m)
    expect press(tab, ["Delete Spare", "Delete"]).is_empty()
    tab.click("Delete {model.name}")
    (asked, asked_about) = (question(tab), copy model.change)
    for work in meanwhile { happen(edit model, admin, work) }
    before = board_of(admin)
    shown = press(tab, ["Delete"]).join(" ")
    is_stopped = model.is_renamed or model.change != asked_about
    expect (board_of(admin) == before) == is_stopped
    expect asked.contains(words_for(asked_about))
    expect shown.contains("is now called “{model.name}”") == model.is_renamed
    expect shown.contains(words_for(model.change)) == (model.change != asked_about)

    if is_stopped {
      expect press(tab, ["Delete {model.name}", "Delete"]).is_empty()
    }

    expect board_of(admin).screens.map(it => it.name) == ["Cart"]
  })
}
