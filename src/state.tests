// These tests break each rule on purpose. The mutations never do, so nothing else would notice if a
// rule were weakened or removed.

const cart = ScreenId("cart")
const help = ScreenId("help")
const buy = JourneyId("buy")
const tamil = LanguageId("tamil")
const hindi = LanguageId("hindi")

fn small_board() -> State {
  var db = State {}
  db.screens.insert(cart, Screen { name: "Cart", area: "" })
  db.journeys.insert(buy, Journey { name: "Buy", steps: [cart] })
  db.languages.insert(tamil, Language { name: "Tamil" })
  db.languages.insert(hindi, Language { name: "Hindi" })
  db.leads.insert((tamil, "meena"), ())
  db.screens.insert(help, Screen { name: "Help", area: "" })
  db.ready.insert((hindi, help), ())
  db.fallbacks.insert(tamil, hindi)
  db.history.insert((tamil, "1"), event_by("meena"))
  db
}

fn event_by(user_id: Str) -> Event {
  Event { user_id, at: Moment.epoch(), what: :chose_fallback("Hindi") }
}

// Returns the name of the rule that this edit of `small_board` breaks, or "" if it's allowed.
fn broken_rule(user_id: Str, role: Role, make_edit: fn(edit State)) -> Text {
  rule_broken_from(small_board(), user_id, role, make_edit)
}

fn rule_broken_from(before: State, user_id: Str, role: Role, make_edit: fn(edit State)) -> Text {
  var after = copy before, tx = saved_state.fake_tx(user_id, Moment.epoch(), role.rank())
  make_edit(edit after)
  saved_state.run_rules(before, after, edit tx)
  if tx.broken_rule is some(error) { "{error.text()}" } else { "" }
}

test "only a manager can set someone else's name" {
  expect broken_rule("ann", :member, db => db.names.put("ann", "Ann")) == ""
  expect broken_rule("bo", :manager, db => db.names.put("ann", "Ann")) == ""
  expect broken_rule("bo", :member, db => db.names.put("ann", "Ann"))
    == "only a manager can set someone else's name"
}

test "only a manager can change the screens" {
  (id, screen) = (each(cart, ScreenId("new")), Screen { name: "Bag", area: "" })
  expect broken_rule("ann", :manager, db => db.screens.put(id, screen)) == ""
  expect broken_rule("ann", :member, db => db.screens.put(id, screen))
    == "only a manager can change the plan"
}

test "only a manager can change the journeys" {
  expect broken_rule("ann", :manager, db => db.journeys.remove(buy)) == ""
  expect broken_rule("ann", :member, db => db.journeys.remove(buy))
    == "only a manager can change the plan"
}

test "every step of a journey is a screen" {
  rule = "every step of a journey is a screen"
  astray = Journey { name: "Buy", steps: [cart, ScreenId("nowhere")] }
  expect broken_rule("ann", :admin, db => db.journeys.put(buy, astray)) == rule
  expect broken_rule("ann", :admin, db => db.screens.remove(cart)) == rule
}

test "only a manager can change the languages, or who leads them" {
  rule = "only a manager can change the plan"
  expect broken_rule("ann", :manager, db => db.leads.put((hindi, "meena"), ())) == ""
  expect broken_rule("meena", :member, db => db.leads.put((hindi, "meena"), ())) == rule
  expect broken_rule("meena", :member, db => db.languages.put(tamil, Language { name: "Odia" }))
    == rule
}

test "only its leads can change what's ready in a language, whatever their role" {
  (rule, role) = ("only its leads can change what's ready in a language", each(Role.all))
  expect broken_rule("meena", role, db => db.ready.put((tamil, cart), ())) == ""
  expect broken_rule("ann", role, db => db.ready.put((tamil, cart), ())) == rule
  expect broken_rule("meena", role, db => db.ready.put((hindi, cart), ())) == rule
  expect broken_rule("meena", role, db => db.ready.remove((hindi, help))) == rule
}

test "only its leads can change a language's fallback, whatever their role" {
  (rule, role) = ("only its leads can change a language's fallback", each(Role.all))
  expect broken_rule("meena", role, db => db.fallbacks.remove(tamil)) == ""
  expect broken_rule("ann", role, db => db.fallbacks.remove(tamil)) == rule
  expect broken_rule("meena", role, db => db.fallbacks.put(hindi, tamil)) == rule
}

test "a manager can't appoint themselves and do a lead's work in one change" {
  expect broken_rule("ann", :admin, db => {
    db.leads.put((tamil, "ann"), ())
    db.ready.put((tamil, cart), ())
  }) == "only its leads can change what's ready in a language"

  expect broken_rule("ann", :admin, db => {
    db.leads.put((tamil, "ann"), ())
    db.fallbacks.remove(tamil)
  }) == "only its leads can change a language's fallback"
}

test "nor can they do that in a language that they add, unless the board had none" {
  (odia, before) = (LanguageId("odia"), each(small_board(), State {}))
  broken = rule_broken_from(before, "ann", :admin, db => {
    db.screens.put(cart, Screen { name: "Cart", area: "" })
    db.languages.put(odia, Language { name: "Odia" })
    db.leads.put((odia, "ann"), ())
    db.ready.put((odia, cart), ())
  })

  rule = "only its leads can change what's ready in a language"
  expect broken == if before.languages.size() == 0 { "" } else { rule }
}

test "a fallback is another language on the board" {
  rule = "a fallback is another language on the board"
  fallback = each(tamil, LanguageId("odia"))
  expect broken_rule("meena", :member, db => db.fallbacks.put(tamil, fallback)) == rule
  expect broken_rule("ann", :admin, db => db.languages.remove(hindi)) == rule
}

test "English isn't one of the languages, however it's typed" {
  (id, english) = (each(tamil, LanguageId("new")), Language { name: each("English", " ENGLISH") })
  expect broken_rule("ann", :admin, db => db.languages.put(id, english))
    == "English isn't one of the languages"
  expect broken_rule("ann", :admin, db => db.languages.put(id, Language { name: "Hinglish" })) == ""
}

test "nothing is left behind by a deleted language or screen" {
  rule = "nothing is left behind by a deleted language or screen"
  expect broken_rule("ann", :admin, db => db.leads.put((LanguageId("odia"), "bo"), ())) == rule
  expect broken_rule("meena", :member, db => db.ready.put((tamil, ScreenId("gone")), ())) == rule
  expect broken_rule("ann", :admin, db => db.screens.remove(help)) == rule
  expect broken_rule("ann", :admin, db => {
    db.fallbacks.remove(tamil)
    db.languages.remove(tamil)
  }) == rule
}

test "nobody can rewrite history, or add to it as someone else" {
  rule = "nobody can rewrite history, or add to it as someone else"
  expect broken_rule("ann", :admin, db => db.history.put((tamil, "2"), event_by("ann"))) == ""
  expect broken_rule("ann", :admin, db => db.history.put((tamil, "2"), event_by("meena"))) == rule
  expect broken_rule("ann", :admin, db => db.history.put((tamil, "1"), event_by("ann"))) == rule
  expect broken_rule("ann", :admin, db => db.history.remove((tamil, "1"))) == rule
}
