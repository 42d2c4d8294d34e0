// These tests break each rule on purpose. The mutations never do, so nothing else would notice if a
// rule were weakened or removed.

const cart = ScreenId("cart")
const help = ScreenId("help")
const buy = JourneyId("buy")
const tamil = LanguageId("tamil")
const hindi = LanguageId("hindi")

fn small_board() -> State {
  var db = State {}
  db.screens.insert(cart, Screen { name: "Cart", area: "" })
  db.journeys.insert(buy, Journey { name: "Buy", steps: [cart] })
  db.languages.insert(tamil, Language { name: "Tamil" })
  db.languages.insert(hindi, Language { name: "Hindi" })
  db.names.insert("meena", "Meena")
  db.leads.insert((tamil, "meena"), ())
  db.screens.insert(help, Screen { name: "Help", area: "" })
  db.ready.insert((hindi, help), ())
  db.fallbacks.insert(tamil, hindi)
  db.history.insert((tamil, "1"), event_by("meena"))
  db
}

fn event_by(user_id: Str) -> Event {
  Event { user_id, at: Moment.epoch(), what: :chose_fallback("Hindi") }
}

fn note(edit db: State, id: LanguageId, user_id: Str, what: Happening) {
  db.history.insert((id, "new {db.history.size()}"), Event { user_id, at: Moment.epoch(), what })
}

// These four make a change along with its entry.
fn mark_cart(edit db: State, id: LanguageId, user_id: Str) {
  db.ready.put((id, cart), ())
  note(edit db, id, user_id, :marked_ready(["Cart"]))
}

fn drop_fallback(edit db: State, user_id: Str) {
  db.fallbacks.remove(tamil)
  note(edit db, tamil, user_id, :chose_fallback("English"))
}

fn appoint_meena(edit db: State, id: LanguageId, user_id: Str) {
  db.leads.put((id, "meena"), ())
  note(edit db, id, user_id, :appointed("Meena"))
}

fn rename(edit db: State, id: LanguageId, user_id: Str, name: Name) {
  was = db.languages.get(id) else panic("it's on the board")
  db.languages.put(id, Language { name })
  note(edit db, id, user_id, :renamed(was.name, name))
}

// Returns the name of the rule that this edit of `small_board` breaks, or "" if it's allowed.
fn broken_rule(user_id: Str, role: Role, make_edit: fn(edit State)) -> Text {
  rule_broken_from(small_board(), user_id, role, make_edit)
}

fn rule_broken_from(before: State, user_id: Str, role: Role, make_edit: fn(edit State)) -> Text {
  var after = copy before, tx = saved_state.fake_tx(user_id, Moment.epoch(), role.rank())
  make_edit(edit after)
  saved_state.run_rules(before, after, edit tx)
  if tx.broken_rule is some(error) { "{error.text()}" } else { "" }
}

test "only a manager can set someone else's name" {
  expect broken_rule("ann", :member, db => db.names.put("ann", "Ann")) == ""
  expect broken_rule("bo", :manager, db => db.names.put("ann", "Ann")) == ""
  expect broken_rule("bo", :member, db => db.names.put("ann", "Ann"))
    == "only a manager can set someone else's name"
}

test "an invitation doesn't outlive its sender's right to send it" {
  (rank, is_disabled, is_kept) = each((5, false, true), (1, false, false), (5, true, false))
  var db = small_board(), tx = saved_state.fake_tx("ann", Moment.epoch(), Role.admin.rank())
  [dev, asha] = ["dev@example.com", "asha@example.com"].map(
    email => members.add_account(edit tx, email, members.no_password(), database).id
  ) else panic("there are two")
  members.set_role(edit tx, dev, rank, members.allowed_by_app(), database)
  if is_disabled {
    members.disable(edit tx, dev, members.allowed_by_app(), database)
  }

  db.senders.put(asha, Sender { user_id: dev, rank: Role.admin.rank() })
  saved_state.run_rules(db, db, edit tx)
  expect tx.broken_rule.map(error => "{error.text()}")
    == if is_kept {
      none
    } else {
      "an invitation doesn't outlive its sender's right to send it"
    }
}

test "nobody is given someone else's name, apart from an admin who is added at startup" {
  (rule, name) = ("nobody is given someone else's name", each(UserName("Meena"), " MEE\u{AD}NA"))
  expect broken_rule("ann", :admin, db => db.names.put("bo", name)) == rule
  expect broken_rule("ann", :manager, db => db.names.put("ann", name)) == rule
  expect rule_broken_from(busy_board(), "ravi", :admin, db => db.names.put("ravi", name)) == rule
  expect broken_rule("ann", :admin, db => db.names.put("ann", name)) == ""
  expect broken_rule("ann", :admin, db => db.names.put("bo", "Meena R")) == ""

  var with_namesakes = small_board()
  with_namesakes.names.insert("bo", "meena")
  expect rule_broken_from(with_namesakes, "ann", :admin, db => db.names.put("bo", name)) == ""
}

test "only a manager can change the screens" {
  (id, screen) = (each(cart, ScreenId("new")), Screen { name: "Bag", area: "" })
  expect broken_rule("ann", :manager, db => db.screens.put(id, screen)) == ""
  expect broken_rule("ann", :member, db => db.screens.put(id, screen))
    == "only a manager can change the plan"
}

test "only a manager can change the journeys" {
  expect broken_rule("ann", :manager, db => db.journeys.remove(buy)) == ""
  expect broken_rule("ann", :member, db => db.journeys.remove(buy))
    == "only a manager can change the plan"
}

test "every step of a journey is a screen" {
  rule = "every step of a journey is a screen"
  astray = Journey { name: "Buy", steps: [cart, ScreenId("nowhere")] }
  expect broken_rule("ann", :admin, db => db.journeys.put(buy, astray)) == rule
  expect broken_rule("ann", :admin, db => db.screens.remove(cart)) == rule
}

test "only a manager can change the languages, or who leads them" {
  rule = "only a manager can change the plan"
  expect broken_rule("ann", :manager, db => appoint_meena(edit db, hindi, "ann")) == ""
  expect broken_rule("meena", :member, db => db.leads.put((hindi, "meena"), ())) == rule
  expect broken_rule("meena", :member, db => db.languages.put(tamil, Language { name: "Odia" }))
    == rule
}

test "only its leads can change what's ready in a language, whatever their role" {
  (rule, role) = ("only its leads can change what's ready in a language", each(Role.all))
  expect broken_rule("meena", role, db => mark_cart(edit db, tamil, "meena")) == ""
  expect broken_rule("ann", role, db => db.ready.put((tamil, cart), ())) == rule
  expect broken_rule("meena", role, db => db.ready.put((hindi, cart), ())) == rule
  expect broken_rule("meena", role, db => db.ready.remove((hindi, help))) == rule
}

test "only its leads can change a language's fallback, whatever their role" {
  (rule, role) = ("only its leads can change a language's fallback", each(Role.all))
  expect broken_rule("meena", role, db => drop_fallback(edit db, "meena")) == ""
  expect broken_rule("ann", role, db => db.fallbacks.remove(tamil)) == rule
  expect broken_rule("meena", role, db => db.fallbacks.put(hindi, tamil)) == rule
}

test "a manager can't appoint themselves and do a lead's work in one change" {
  expect broken_rule("ann", :admin, db => {
    db.leads.put((tamil, "ann"), ())
    db.ready.put((tamil, cart), ())
  }) == "only its leads can change what's ready in a language"

  expect broken_rule("ann", :admin, db => {
    db.leads.put((tamil, "ann"), ())
    db.fallbacks.remove(tamil)
  }) == "only its leads can change a language's fallback"
}

test "nor can they do that in a language that they add, unless the board had none" {
  (odia, before) = (LanguageId("odia"), each(small_board(), State {}))
  broken = rule_broken_from(before, "meena", :admin, db => {
    db.names.put("meena", "Meena")
    db.screens.put(cart, Screen { name: "Cart", area: "" })
    db.languages.put(odia, Language { name: "Odia" })
    appoint_meena(edit db, odia, "meena")
    mark_cart(edit db, odia, "meena")
  })

  rule = "only its leads can change what's ready in a language"
  expect broken == if before.languages.size() == 0 { "" } else { rule }
}

type Use = unused | has_ready_screen | has_prepared_wording | has_fallback | is_fallback

test "only its leads can rename a language that's in use, even by its capitals" {
  (use, role) = (each(Use.all), each(Role.manager, Role.admin))
  var before = small_board()
  before.languages.insert(urdu, Language { name: "Urdu" })
  before.leads.insert((urdu, "ravi"), ())
  match use {
    :unused => {}
    :has_ready_screen => before.ready.put((urdu, cart), ())
    :has_prepared_wording => {
      before.waiting.put(cart, coupon)
      before.prepared.put((urdu, cart), ())
    }
    :has_fallback => before.fallbacks.put(urdu, hindi)
    :is_fallback => before.fallbacks.put(hindi, urdu)
  }

  rule = if use is :unused { "" } else { "only its leads can rename a language that's in use" }
  expect rule_broken_from(before, "ravi", role, db => rename(edit db, urdu, "ravi", "Odia")) == ""
  expect rule_broken_from(before, "meena", role, db => rename(edit db, urdu, "meena", "URDU"))
    == rule
  expect rule_broken_from(before, "meena", role, db => {
    appoint_meena(edit db, urdu, "meena")
    rename(edit db, urdu, "meena", "Odia")
  }) == rule

  launched = Language { name: "Urdu", launch: time.Date.of(2027, 8, 15) }
  expect rule_broken_from(before, "meena", role, db => db.languages.put(urdu, launched)) == ""
}

test "a fallback is another language on the board" {
  rule = "a fallback is another language on the board"
  expect broken_rule("meena", :member, db => {
    db.fallbacks.put(tamil, tamil)
    note(edit db, tamil, "meena", :chose_fallback("Tamil"))
  }) == rule

  // No entry can name a language that isn't there, so the history's rule refuses this one first.
  before = small_board()
  var after = copy before
  after.fallbacks.put(tamil, LanguageId("odia"))
  expect not fallbacks_are_languages(before, after)
  expect broken_rule("ann", :admin, db => db.languages.remove(hindi)) == rule
}

test "English isn't one of the languages, however it's typed" {
  (id, english) = (
    each(tamil, LanguageId("new")),
    Language { name: each("English", " ENGLISH", "English\u{200E}") },
  )
  expect broken_rule("ann", :admin, db => db.languages.put(id, english))
    == "English isn't one of the languages"
  expect broken_rule("meena", :admin, db => if id == tamil {
    rename(edit db, id, "meena", "Hinglish")
  } else {
    db.languages.put(id, Language { name: "Hinglish" })
  }) == ""
}

// A start runs the invariants alone, as if every saved row had just been added.
test "a release doesn't start on a language called English, whatever its capitals" {
  (name, starts) = each(
    (Name("English"), false),
    (Name(" ENGLISH"), false),
    (Name("english\u{A0}"), false),
    (Name("English\u{200E}"), true),  // An earlier release could save this.
    (Name("Hinglish"), true),
  )

  var saved = small_board()
  saved.languages.insert(LanguageId("old"), Language { name })
  expect none_is_english(State {}, saved) == starts
}

test "a new name can be read, and not mistaken for another" {
  rule = "a new name can be read, and not mistaken for another"
  for name in ["\u{200D}", "cart\u{200E}"] {
    id = each(help, ScreenId("new"))
    expect broken_rule("ann", :admin, db => db.screens.put(id, Screen { name, area: "" })) == rule
  }

  twin = Journey { name: "B\u{AD}uy", steps: [cart] }
  expect broken_rule("ann", :admin, db => db.journeys.put(JourneyId("new"), twin)) == rule
  expect broken_rule("ann", :admin, db => db.journeys.put(buy, twin)) == ""
  for name in ["\u{200B}", "Hindi\u{200B}"] {
    expect broken_rule("ann", :admin, db => db.languages.put(tamil, Language { name })) == rule
  }
}

test "nothing is left behind by a deleted language or screen" {
  rule = "nothing is left behind by a deleted language or screen"
  expect broken_rule("ann", :admin, db => db.leads.put((LanguageId("odia"), "bo"), ())) == rule
  expect broken_rule("meena", :member, db => db.ready.put((tamil, ScreenId("gone")), ())) == rule
  expect broken_rule("ann", :admin, db => db.screens.remove(help)) == rule
  expect broken_rule("ann", :admin, db => {
    db.fallbacks.remove(tamil)
    db.languages.remove(tamil)
  }) == rule
}

test "nobody can rewrite history, or add to it as someone else" {
  rule = "nobody can rewrite history, or add to it as someone else"
  expect broken_rule("ann", :admin, db => appoint_meena(edit db, hindi, "ann")) == ""
  expect broken_rule("ann", :admin, db => db.history.put((tamil, "2"), event_by("meena"))) == rule
  expect broken_rule("ann", :admin, db => db.history.put((tamil, "1"), event_by("ann"))) == rule
  expect broken_rule("ann", :admin, db => db.history.remove((tamil, "1"))) == rule
}

test "an entry's author keeps their name, whoever tries to change it" {
  (rule, user_id) = ("an entry's author keeps their name", each("meena", "ann"))
  expect broken_rule(user_id, :admin, db => db.names.put("meena", "Kavya")) == rule
  expect broken_rule(user_id, :admin, db => db.names.put("meena", "MEENA")) == rule
  expect broken_rule(user_id, :admin, db => db.names.remove("meena")) == rule
  expect broken_rule("meena", :member, db => db.names.put("meena", "Kavya")) == rule

  var nameless = small_board()
  nameless.names.remove("meena")
  expect rule_broken_from(nameless, user_id, :admin, db => db.names.put("meena", "Kavya")) == rule

  // Ravi hasn't written anything.
  expect rule_broken_from(busy_board(), user_id, :admin, db => db.names.put("ravi", "Kavya")) == ""
  expect rule_broken_from(busy_board(), user_id, :admin, db => db.names.remove("ravi")) == ""
}

// ## The history's entries

type Deed =
  | mark
  | unmark
  | fall_back
  | drop_fallback
  | appoint
  | release
  | rename
  | prepare
  | unprepare
  | call_off

// Makes one change for Meena, who is an admin and leads Tamil, and returns its true entry.
fn carry_out(edit db: State, deed: Deed) -> Happening {
  match deed {
    :mark => {
      db.ready.put((tamil, cart), ())
      :marked_ready(["Cart"])
    }
    :unmark => {
      db.ready.remove((tamil, help))
      :marked_not_ready(["Help"])
    }
    :fall_back => {
      db.fallbacks.put(tamil, urdu)
      :chose_fallback("Urdu")
    }
    :drop_fallback => {
      db.fallbacks.remove(tamil)
      :chose_fallback("English")
    }
    :appoint => {
      db.leads.put((tamil, "ravi"), ())
      :appointed("Ravi")
    }
    :release => {
      db.leads.remove((tamil, "arun"))
      :released("Arun")
    }
    :rename => {
      db.languages.put(tamil, Language { name: "Tamizh" })
      :renamed("Tamil", "Tamizh")
    }
    :prepare => {
      db.prepared.put((tamil, cart), ())
      :prepared("Cart")
    }
    :unprepare => {
      db.prepared.remove((tamil, help))
      :unprepared("Help")
    }
    :call_off => {
      db.waiting.remove(help)
      db.prepared.remove((tamil, help))
      :called_off("Help")
    }
  }
}

const urdu = LanguageId("urdu")

fn busy_board() -> State {
  var db = small_board()
  db.languages.insert(urdu, Language { name: "Urdu" })
  db.screens.insert(ScreenId("pay"), Screen { name: "Pay", area: "" })
  db.ready.insert((tamil, help), ())
  db.names.insert("ravi", "Ravi")
  db.names.insert("arun", "Arun")
  db.leads.insert((tamil, "arun"), ())
  db.waiting.insert(cart, coupon)
  db.waiting.insert(help, new_hours)
  db.prepared.insert((tamil, help), ())
  db
}

// No deed does any of these.
const tall_tales: List<Happening> = [
  :marked_ready(["Pay"]),
  :marked_ready(["Help"]),
  :marked_ready(["CART"]),
  :marked_ready(["Bag"]),
  :marked_ready([]),
  :marked_not_ready(["Cart"]),
  :marked_not_ready(["Pay"]),
  :chose_fallback("Hindi"),
  :appointed("Meena"),
  :appointed("Arun"),
  :released("Meena"),
  :released("Ravi"),
  :renamed("Tamil", "Tamil"),
  :renamed("Tamil", "Telugu"),
  :renamed("Hindi", "Tamizh"),
  :renamed("Tamizh", "Tamil"),
  :prepared("Help"),
  :prepared("Pay"),
  :unprepared("Cart"),
  :called_off("Cart"),
  :shipped([], []),
  :shipped(["Help"], []),
  :shipped([], ["Help"]),
]

test "a change needs an entry that says just what it was, in its own language's history" {
  (rule, deed) = ("the history has every change", each(Deed.all))
  expect rule_broken_from(busy_board(), "meena", :admin, db => {
    what = carry_out(edit db, deed)
    note(edit db, tamil, "meena", what)
  }) == ""

  expect rule_broken_from(busy_board(), "meena", :admin, db => { _ = carry_out(edit db, deed) })
    == rule
  expect rule_broken_from(busy_board(), "meena", :admin, db => {
    what = carry_out(edit db, deed)
    note(edit db, hindi, "meena", what)
  }) == rule

  for tale in tall_tales {
    expect rule_broken_from(busy_board(), "meena", :admin, db => {
      _ = carry_out(edit db, deed)
      note(edit db, tamil, "meena", tale)
    }) == rule
  }
}

test "an entry can't tell of something that didn't happen, even beside one that's true" {
  (rule, deed) = ("the history only has what happened", each(Deed.all))
  for tale in tall_tales {
    expect rule_broken_from(busy_board(), "meena", :admin, db => {
      what = carry_out(edit db, deed)
      note(edit db, tamil, "meena", what)
      note(edit db, tamil, "meena", tale)
    }) == rule
  }

  expect rule_broken_from(busy_board(), "meena", :admin, db => {
    what = carry_out(edit db, deed)
    for id in [tamil, urdu] { note(edit db, id, "meena", what) }
  }) == rule
}

test "only an admin can delete the record of a screen marked ready, even as its lead" {
  (deed, role) = (each(Deed.all), each(Role.manager, Role.admin))
  var before = busy_board()
  what = carry_out(edit before, deed)
  note(edit before, tamil, "meena", what)
  broken = rule_broken_from(before, "meena", role, db => {
    _ = db.leads.remove_range(:under(tamil))
    _ = db.ready.remove_range(:under(tamil))
    _ = db.prepared.remove_range(:under(tamil))
    _ = db.history.remove_range(:under(tamil))
    db.fallbacks.remove(tamil)
    db.languages.remove(tamil)
  })

  rule = "only an admin can delete the record of a screen marked ready"
  expect broken == if (deed is :mark | :prepare) and role is :manager { rule } else { "" }
}

test "an entry can't leave out a screen, add one, or be given another time" {
  (pay, an_hour_on) = (ScreenId("pay"), Moment.epoch() + 1h)
  expect rule_broken_from(busy_board(), "meena", :member, db => {
    mark_cart(edit db, tamil, "meena")
    db.ready.put((tamil, pay), ())
  }) == "the history has every change"

  event = each(
    Event { user_id: "meena", at: Moment.epoch(), what: :marked_ready(["Cart", "Pay"]) },
    Event { user_id: "meena", at: an_hour_on, what: :marked_ready(["Cart"]) },
  )
  expect rule_broken_from(busy_board(), "meena", :member, db => {
    db.ready.put((tamil, cart), ())
    db.history.insert((tamil, "2"), event)
  }) == "the history only has what happened"
}

// ## New wording

const coupon = Change { id: ChangeId("1"), note: "Adds a coupon box" }
const new_hours = Change { id: ChangeId("2"), note: "Gives the new hours" }

test "only a manager can announce, move, ship or call off a change" {
  rule = "only a manager can announce, move, ship or call off a change"
  expect broken_rule("ann", :manager, db => db.waiting.put(cart, coupon)) == ""
  expect broken_rule("meena", :member, db => db.waiting.put(cart, coupon)) == rule

  var before = small_board()
  before.waiting.put(cart, coupon)
  expect rule_broken_from(before, "ann", :manager, db => db.waiting.remove(cart)) == ""
  expect rule_broken_from(before, "meena", :member, db => db.waiting.remove(cart)) == rule
  expect rule_broken_from(before, "ann", :manager, db => move_change(edit db, cart, help)) == ""
  expect rule_broken_from(before, "meena", :member, db => move_change(edit db, cart, help)) == rule
}

fn move_change(edit db: State, from: ScreenId, to: ScreenId) {
  change = db.waiting.get(from) else panic("it's waiting")
  db.waiting.remove(from)
  db.waiting.put(to, change)
}

test "a manager can't take a lead's mark along with a change, or leave it behind" {
  pay = ScreenId("pay")
  expect rule_broken_from(busy_board(), "ann", :admin, db => move_change(edit db, help, pay))
    == "a change's marks go when it stops waiting"
  expect rule_broken_from(busy_board(), "ann", :admin, db => {
    move_change(edit db, help, pay)
    db.prepared.remove((tamil, help))
    db.prepared.put((tamil, pay), ())
  }) == "only its leads can prepare wording in a language"
}

test "no change is left behind by a deleted screen" {
  rule = "nothing is left behind by a deleted language or screen"
  expect broken_rule("ann", :admin, db => db.waiting.put(ScreenId("gone"), coupon)) == rule

  var before = busy_board()
  before.waiting.put(ScreenId("pay"), coupon)
  expect rule_broken_from(before, "ann", :admin, db => db.screens.remove(ScreenId("pay"))) == rule
}

test "only its leads can prepare wording in a language, whatever their role" {
  (rule, role) = ("only its leads can prepare wording in a language", each(Role.all))
  before = busy_board()
  expect rule_broken_from(before, "ravi", role, db => db.prepared.put((tamil, cart), ())) == rule
  expect rule_broken_from(before, "ravi", role, db => db.prepared.remove((tamil, help))) == rule
  expect rule_broken_from(before, "meena", role, db => db.prepared.put((hindi, cart), ())) == rule
}

test "a mark of new wording is only ever for the change that's waiting" {
  rule = "a change's marks go when it stops waiting"
  expect rule_broken_from(busy_board(), "meena", :admin, db => db.waiting.remove(help)) == rule
  expect rule_broken_from(busy_board(), "meena", :admin, db => db.waiting.put(help, coupon)) == rule
  expect broken_rule("meena", :member, db => {
    db.prepared.put((tamil, cart), ())
    note(edit db, tamil, "meena", :prepared("Cart"))
  }) == "nothing is left behind by a deleted language or screen"

  var before = busy_board()
  before.prepared.put((urdu, cart), ())
  expect rule_broken_from(before, "ann", :admin, db => db.languages.remove(urdu))
    == "nothing is left behind by a deleted language or screen"
}

test "the history doesn't pass off a call-off as a lead's mark, or the other way round" {
  (deed, tale) = each(
    (Deed.call_off, Happening.unprepared("Help")),
    (Deed.unprepare, Happening.called_off("Help")),
  )
  expect rule_broken_from(busy_board(), "meena", :admin, db => {
    _ = carry_out(edit db, deed)
    note(edit db, tamil, "meena", tale)
  }) == "the history has every change"

  expect rule_broken_from(busy_board(), "meena", :admin, db => {
    what = carry_out(edit db, deed)
    for entry in [what, tale] { note(edit db, tamil, "meena", entry) }
  }) == "the history only has what happened"
}

// In `busy_board`, Help is ready in Hindi and Tamil, and only Tamil has prepared its change.
fn ship_help(edit db: State) {
  db.waiting.remove(help)
  db.wordings.put(help, Wording { version: 1, note: new_hours.note })
  db.prepared.remove((tamil, help))
  db.ready.remove((hindi, help))
  db.out_of_date.put((hindi, help), ())
}

// Returns the rule that's broken by shipping Help with its true entries, and then this edit.
fn rule_broken_in_shipping(role: Role, make_edit: fn(edit State)) -> Text {
  rule_broken_from(busy_board(), "ann", role, db => {
    ship_help(edit db)
    note(edit db, tamil, "ann", :shipped(["Help"], []))
    note(edit db, hindi, "ann", :shipped([], ["Help"]))
    make_edit(edit db)
  })
}

test "a manager ships without leading, but only makes a screen ready where it was prepared" {
  expect rule_broken_in_shipping(:manager, _ => {}) == ""
  expect rule_broken_in_shipping(:member, _ => {})
    == "only a manager can announce, move, ship or call off a change"

  rule = "only its leads can change what's ready in a language"
  expect rule_broken_in_shipping(:admin, db => db.ready.put((urdu, help), ())) == rule
  expect rule_broken_in_shipping(:admin, db => db.ready.remove((tamil, help))) == rule
  expect rule_broken_in_shipping(:admin, db => db.ready.put((tamil, cart), ())) == rule
}

test "no tick outlasts its wording, and only the change that's waiting can ship" {
  rule = "new wording is ready just where it was prepared"
  expect rule_broken_in_shipping(:admin, db => db.ready.put((hindi, help), ())) == rule
  for (id, wording) in [
    (help, Wording { version: 1, note: "Another note" }),
    (cart, Wording { version: 1, note: coupon.note }),
    (ScreenId("pay"), Wording { version: 1, note: coupon.note }),
  ] {
    expect rule_broken_in_shipping(:admin, db => db.wordings.put(id, wording)) == rule
  }

  // Either of these would let in a mark for an older wording.
  var before = busy_board()
  before.wordings.put(cart, Wording { version: 2, note: "An earlier change" })
  expect rule_broken_from(before, "ann", :admin, db => db.wordings.remove(cart)) == rule
  expect rule_broken_from(before, "ann", :admin, db => {
    db.waiting.remove(cart)
    db.wordings.put(cart, Wording { version: 1, note: coupon.note })
  }) == rule
}

test "shipping needs an entry in each language that had a mark, which says just what it did" {
  expect rule_broken_from(busy_board(), "ann", :manager, db => {
    ship_help(edit db)
    (id, what) =
      each((tamil, Happening.shipped(["Help"], [])), (hindi, Happening.shipped([], ["Help"])))
    note(edit db, id, "ann", what)
  }) == "the history has every change"

  rule = "the history only has what happened"
  for (id, tale) in [
    (hindi, Happening.shipped(["Help"], [])),
    (tamil, Happening.shipped([], ["Help"])),
    (tamil, Happening.shipped(["Help", "Cart"], [])),
    (tamil, Happening.called_off("Help")),
    (urdu, Happening.shipped([], ["Help"])),
  ] {
    expect rule_broken_in_shipping(:admin, db => note(edit db, id, "ann", tale)) == rule
  }

  var before = busy_board()
  before.prepared.put((tamil, cart), ())
  expect rule_broken_from(before, "ann", :manager, db => {
    ship_help(edit db)
    db.waiting.remove(cart)
    db.wordings.put(cart, Wording { version: 1, note: coupon.note })
    db.prepared.remove((tamil, cart))
    db.ready.put((tamil, cart), ())
    note(edit db, tamil, "ann", :shipped(["Help"], []))
    note(edit db, hindi, "ann", :shipped([], ["Help"]))
  }) == rule
}

test "a screen is out of date from when shipping takes it away until it's next ready" {
  rule = "a screen is out of date from when shipping takes it away until it's next ready"
  expect rule_broken_in_shipping(:admin, db => db.out_of_date.remove((hindi, help))) == rule
  for id in [tamil, urdu] {
    expect rule_broken_in_shipping(:admin, db => db.out_of_date.put((id, help), ())) == rule
  }

  var before = small_board()
  before.wordings.put(cart, Wording { version: 1, note: coupon.note })
  before.out_of_date.put((tamil, cart), ())
  expect rule_broken_from(before, "meena", :admin, db => db.out_of_date.remove((tamil, cart)))
    == rule
  expect rule_broken_from(before, "meena", :member, db => mark_cart(edit db, tamil, "meena"))
    == rule
  expect rule_broken_from(before, "meena", :member, db => {
    mark_cart(edit db, tamil, "meena")
    db.out_of_date.remove((tamil, cart))
  }) == ""
}

test "no label is left behind by a deleted screen or language" {
  (rule, pay) = ("nothing is left behind by a deleted language or screen", ScreenId("pay"))
  var before = busy_board()
  before.wordings.put(pay, Wording { version: 1, note: coupon.note })
  expect rule_broken_from(before, "ann", :admin, db => db.screens.remove(pay)) == rule

  before.out_of_date.put((urdu, pay), ())
  expect rule_broken_from(before, "ann", :admin, db => db.languages.remove(urdu)) == rule
  expect rule_broken_from(before, "ann", :admin, db => {
    db.screens.remove(pay)
    db.wordings.remove(pay)
  }) == rule
}
