// The Changes page against a plain model of the warnings that a manager is owed, on generated work
// by other people, pauses and outages.
import test_tabs { BrowserTab }
import server/scenarios { Call, TestClient, wait }
import ../../share/board { Name }
import ../helpers/accounts { appoint, new_member, signed_in }
import ../helpers/lookups { board_of, language_named, screen_named }
import ../helpers/refusals { leave_for, press, press_offline }
import ../helpers/requests { add_language, add_screen, announce_for, mark, move_now, prepare }
import ../main { play }

with scenarios, test_tabs

// Two changes are always waiting and picked, and each moves between two screens of its own.
table Slot | screens: [Name; 2] {
  first    | ["Cart", "Pay"]
  second   | ["Home", "Help"]
}

type Work = move | tick | prepare
type Press = ship | call_off(Slot) | move(Slot)

data Turn {
  meanwhile: [(Slot, Work)?; 3],
  is_much_later: Bool,
  is_offline_first: Bool,
  press: Press,
}

// Each turn takes seconds in Chromium. Raise this for a longer search.
type Turns = [Turn; 2]

data ModelChange {
  screen: Name,
  is_prepared: Bool = false,
  owes_move: Bool = false,
  owes_marks: Bool = false,
}

fn other_screen(slot: Slot, screen: Str) -> Name {
  if slot.screens[0] == screen { slot.screens[1] } else { slot.screens[0] }
}

fn happen(edit change: ModelChange, admin: TestClient, slot: Slot, work: Work) {
  match work {
    :move => {
      if change.is_prepared { return }
      move_now(admin, change.screen, other_screen(slot, change.screen))
      change.screen = other_screen(slot, change.screen)
      change.owes_move = true
    }
    :tick => {
      id = screen_named(admin, change.screen).id
      tamil = language_named(admin, "Tamil")
      mark(admin, tamil.id, [id], not tamil.ready.has(id))
      change.owes_marks = true
    }
    :prepare => {
      change.is_prepared = not change.is_prepared
      prepare(admin, "Tamil", change.screen, is_ready: change.is_prepared)
      change.owes_marks = true
    }
  }

  wait(2s)
}

fn announce_and_pick(admin: TestClient, tab: BrowserTab, slot: Slot) -> ModelChange {
  announce_for(admin, slot.screens[0])
  wait(2s)
  tab.click("Pick {slot.screens[0]}")
  ModelChange { screen: slot.screens[0] }
}

// Gets as far as the button that sends it, and returns its label.
fn begin(tab: BrowserTab, model: [ModelChange], pressed: Press) -> Text {
  match pressed {
    :ship => {
      tab.click("Ship 2 changes")
      "Ship"
    }
    :call_off(slot) => {
      tab.click("Call off the change to {model[Int(slot)].screen}")
      "Call it off"
    }
    :move(slot) => {
      screen = model[Int(slot)].screen
      if not tab.is_visible("Move it") {
        tab.click("Move the change from {screen}")
        tab.type("Move it to", other_screen(slot, screen))
      }

      "Move it"
    }
  }
}

test "a manager's press is refused with every warning that it's owed, or else saved" (
  turns: Turns,
) {
  set_time_limit(3m)
  play(() => {
    admin = signed_in("admin")
    tamil = add_language(admin, "Tamil")
    appoint(admin, tamil, "admin")
    for name in Slot.all.flat_map(slot => slot.screens) { _ = add_screen(admin, name) }
    tab = new_member("kiran", :manager).open_tab("/changes")
    var model = Slot.all.map(slot => announce_and_pick(admin, tab, slot))
    for turn in turns {
      for (slot, work) in turn.meanwhile.filter_map(it => it) {
        happen(edit model[Int(slot)], admin, slot, work)
      }

      if turn.press is :move(slot) and model[Int(slot)].is_prepared { continue }
      if turn.is_much_later { leave_for(tab, 11m) }
      before = board_of(admin)
      if turn.is_offline_first { press_offline(tab, [begin(tab, model, turn.press)]) }
      shown = press(tab, [begin(tab, model, turn.press)]).join(" ") + tab.screen()
      if tab.is_visible("Move it") { tab.click("Cancel") }

      concerned = Slot.all.filter(
        it => turn.press is :ship or turn.press == :call_off(it) or turn.press == :move(it)
      )
      var is_stopped = false
      for slot in Slot.all {
        edit change = model[Int(slot)]
        is_moved = concerned.has(slot) and replace(edit change.owes_move, false)
        is_marked = concerned.has(slot)
          and turn.press is not :move(_)
          and replace(edit change.owes_marks, false)
        expect shown.contains("is now for “{change.screen}”") == is_moved
        expect shown.contains("The marks for “{change.screen}” have changed") == is_marked
        is_stopped = is_stopped or is_moved or is_marked
      }

      expect (board_of(admin) == before) == is_stopped
      if is_stopped { continue }
      for slot in concerned {
        if turn.press is :move(_) {
          model[Int(slot)].screen = other_screen(slot, model[Int(slot)].screen)
        } else {
          model[Int(slot)] = announce_and_pick(admin, tab, slot)
        }
      }
    }
  })
}
