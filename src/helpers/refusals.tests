// Pressing what may be refused, on good and bad networks, and reading the warnings.
import test_tabs { BrowserTab, css }
import server/scenarios { wait }

// Presses these, and waits for the reply. Returns the refusals that are shown, and dismisses them.
pub fn press(tab: BrowserTab, controls: [Str]) -> List<Text> {
  for control in controls { tab.click(control) }
  wait(3s)
  var shown = List<Text>()
  for text in tab.texts(css("#notices")) {
    shown += text.split_text("Dismiss").list().map(it => Text(it.trim())).filter(it => it != "")
  }

  for _ in shown {
    tab.click(css("#notices > :first-child button"))
    wait(1s)
  }

  shown
}

// Presses these with no network, which is back once the page has given up.
pub fn press_offline(tab: BrowserTab, controls: [Str]) {
  tab.set_network(:offline)
  for control in controls { tab.click(control) }
  wait(35s * controls.size)
  expect tab.screen().contains("The server can't be reached")
  tab.set_network(:ok)
  wait(15s)
}

pub type Network = ok | slow | offline

// On a slow network, all of these are pressed before the first is answered.
pub fn press_on(tab: BrowserTab, network: Network, controls: [Text]) -> List<Text> {
  if network is :offline {
    press_offline(tab, controls.map(it => it[..]))
    return []
  }

  if network is :slow { tab.set_network(:late_reply(2s)) }
  press(tab, controls.map(it => it[..]))
}

// A long wait is much quicker to simulate while the tab is hidden.
pub fn leave_for(tab: BrowserTab, pause: Duration) {
  tab.hide()
  wait(pause)
  tab.show()
  wait(2s)
}

pub fn question(tab: BrowserTab) -> Text { tab.texts(css("dialog[open] p")).join(" ") }

// ## Sentences that several files expect

pub fn moved_to(screen: Str) -> Text {
  "That change has been moved since you saw it, and is now for “{screen}”. Nothing was saved."
}

pub fn replaced(screen: Str) -> Text {
  "The new wording for “{screen}” has changed since you saw it, and is now “Reworded”."
}
