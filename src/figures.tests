// What the pages say about generated boards, against a plain reading of the spec. The plain version
// goes by the names of languages, and uses nothing from share/.
import random
import test_tabs { css }
import server/scenarios { TestClient }
import ../share/board { Board, Journey, Name, Steps }
import ./helpers/accounts { appoint, signed_in }
import ./helpers/pages { open_language }
import ./helpers/requests {
  add_journey, add_language, add_screen, announce_for, fall_back, mark, prepare,
}
import ./main { play }

with scenarios

// These aren't in order of their names, so that a tie shows which order was used.
table Spot | title: Name {
  search   | "Search"
  cart     | "Cart"
  pay      | "Pay"
  home     | "Home"
}

table Tongue | title: Name {
  tamil      | "Tamil"
  hindi      | "Hindi"
  odia       | "Odia"
}

// A language that names itself as its fallback has none.
data Launch { is_ready: [Bool; 4], fallback: Tongue }
data Trip { first: Spot, rest: [Spot?; 3] }
data Plan { launches: [Launch; 3], trips: [Trip; 4] }

fn Trip.steps(self) -> List<Spot> { [@first] + @rest.filter_map(it => it) }

fn drawn_plan(seed: Int) -> Plan {
  var rng = random.new(seed)
  var plan = Plan {
    launches: [Launch { is_ready: [false; 4], fallback: :tamil }; 3],
    trips: [Trip { first: :home, rest: [none; 3] }; 4],
  }

  for edit launch in plan.launches {
    launch.fallback = Tongue.all[rng.below(3)]
    for edit is_ready in launch.is_ready { is_ready = rng.below(2) == 0 }
  }

  for edit trip in plan.trips {
    trip.first = Spot.all[rng.below(4)]
    for edit step in trip.rest { step = Spot.all.get(rng.below(6)) }
  }

  plan
}

// Saves the plan, and returns the admin who did.
fn Plan.save(self) -> TestClient {
  admin = signed_in("admin")
  screen_ids = Spot.all.map(spot => add_screen(admin, spot.title))
  language_ids = Tongue.all.map(tongue => add_language(admin, tongue.title))
  for number, trip in @trips {
    steps = Steps.of(trip.steps().map(spot => screen_ids[Int(spot)])) else panic("four steps fit")
    _ = add_journey(admin, Name.of("Journey {number}") else panic("it's short"), steps)
  }

  for at, id in language_ids {
    (launch, ready) = (@launches[at], @ready(Tongue.all[at]).map(spot => screen_ids[Int(spot)]))
    appoint(admin, id, "admin")
    mark(admin, id, ready, true)
    if Int(launch.fallback) != at { fall_back(admin, id, language_ids[Int(launch.fallback)]) }
  }

  admin
}

// ## The plain version

fn Plan.ready(self, tongue: Tongue) -> List<Spot> {
  Spot.all.filter(spot => @launches[Int(tongue)].is_ready[Int(spot)])
}

fn Plan.shown_in(self, tongue: Tongue, spot: Spot) -> Text {
  for tried in [tongue, @launches[Int(tongue)].fallback] {
    if @ready(tried).has(spot) { return tried.title }
  }

  "English"
}

fn Plan.switches(self, tongue: Tongue, trip: Trip) -> Int {
  var count = 0, last = @shown_in(tongue, trip.first)
  for spot in trip.steps() {
    if @shown_in(tongue, spot) != last { count += 1 }
    last = @shown_in(tongue, spot)
  }

  count
}

fn Plan.to_go(self, tongue: Tongue, trip: Trip) -> Int {
  Spot.all.count(spot => trip.steps().has(spot) and not @ready(tongue).has(spot))
}

fn Plan.all_switches(self, tongue: Tongue) -> Int { @trips.sum(trip => @switches(tongue, trip)) }
fn Plan.complete(self, tongue: Tongue) -> Int { @trips.count(trip => @to_go(tongue, trip) == 0) }
fn Plan.visits(self, spot: Spot) -> Int { @trips.count(trip => trip.steps().has(spot)) }

fn Plan.verdict(self, tongue: Tongue, trip: Trip) -> Text {
  if @to_go(tongue, trip) == 0 { return "Complete" }
  count = @switches(tongue, trip)
  if count == 0 { "All in {@shown_in(tongue, trip.first)}" } else { switches_text(count) }
}

fn Plan.hides_switches(self, tongue: Tongue) -> Bool {
  @all_switches(tongue) == 0 and @trips.any(trip => @to_go(tongue, trip) > 0)
}

// The line of figures on a language's card.
fn Plan.counts(self, tongue: Tongue) -> Text {
  ready: Text = "{@ready(tongue).size} of 4 screens ready"
  if @hides_switches(tongue) { return ready }
  "{switches_text(@all_switches(tongue))} · {ready}"
}

fn Plan.translated(self, tongue: Tongue, spot: Spot) -> Plan {
  var plan = copy self
  plan.launches[Int(tongue)].is_ready[Int(spot)] = true
  plan
}

fn Plan.gain(self, tongue: Tongue, spot: Spot) -> Int {
  @translated(tongue, spot).complete(tongue) - @complete(tongue)
}

fn Plan.ranking(self, tongue: Tongue) -> List<Spot> {
  Spot.all
    .filter(spot => not @ready(tongue).has(spot))
    .sorted_by(spot => (-@gain(tongue, spot), -@visits(spot), Text(spot.title)))
}

fn Plan.reach(self, tongue: Tongue, spot: Spot) -> Text {
  change = @translated(tongue, spot).all_switches(tongue) - @all_switches(tongue)
  reach: Text = "In {@visits(spot).with_noun("journey")}"
  if change == 0 { return reach }
  "{reach} · {if change > 0 { "adds" } else { "removes" }} {switches_text(change.abs())}"
}

// A row of the comparison of fallbacks, without its button.
fn Plan.with_fallback(self, tongue: Tongue, fallback: Tongue) -> List<Text> {
  var plan = copy self
  plan.launches[Int(tongue)].fallback = fallback
  shown = Spot.all.map(spot => plan.shown_in(tongue, spot))
  [
    if fallback == tongue { "English" } else { fallback.title },
    "{shown.count(name => name != tongue.title and name != "English")}",
    "{shown.count(name => name == "English")}",
    "{plan.all_switches(tongue)}",
  ]
}

fn Plan.shipped(self, picked: [Spot], prepared: Plan) -> Plan {
  var plan = copy self
  for at, launch in prepared.launches {
    for spot in picked {
      plan.launches[at].is_ready[Int(spot)] = launch.is_ready[Int(spot)]
    }
  }

  plan
}

// A row of the forecast.
fn Plan.outlook(self, then: Plan, tongue: Tongue) -> List<Text> {
  var broken = List<Text>()
  for number, trip in @trips {
    if @to_go(tongue, trip) == 0 and then.to_go(tongue, trip) > 0 {
      broken.push("Journey {number}")
    }
  }

  [
    tongue.title,
    "{@complete(tongue)} → {then.complete(tongue)}",
    "{@all_switches(tongue)} → {then.all_switches(tongue)}",
    broken.join(", "),
  ]
}

// The figures in that row that stand out.
fn Plan.differences(self, then: Plan, tongue: Tongue) -> List<Text> {
  [(@complete(tongue), then.complete(tongue)), (@all_switches(tongue), then.all_switches(tongue))]
    .filter(((now, after)) => now != after)
    .map(((now, after)) => "{now} → {after}")
}

fn switches_text(count: Int) -> Text { count.with_noun("switch", "switches") }

// ## The pages

test "a language's journeys, ranking and preview agree with the plain version" (
  plan: Plan,
  tongue: Tongue,
) with test_tabs {
  set_time_limit(2m)
  play(() => {
    tab = open_language(plan.save(), tongue.title)
    (complete, switches) = (plan.complete(tongue), plan.all_switches(tongue))
    shown_switches: Text = if plan.hides_switches(tongue) { "—" } else { "{switches}" }
    expect tab.texts(css(".stats dd"))
      == ["{complete} of 4", shown_switches, "{plan.ready(tongue).size} of 4"]
    expect tab.is_visible("Every journey complete") == (complete == 4)
    expect tab.texts(css(".stop")) == plan.trips.flat_map(
      trip => trip.steps().map(spot => "{spot.title} in {plan.shown_in(tongue, spot)}")
    )
    expect tab.count(css(".link.switch")) == switches
    expect tab.texts(css(".verdict .badge")) == plan.trips.map(trip => plan.verdict(tongue, trip))
    to_go = plan.trips.map(trip => plan.to_go(tongue, trip)).filter(count => count > 0)
    expect tab.texts(css(".verdict small"))
      == to_go.map(count => "{count.with_noun("screen")} to go")

    ranked = plan.ranking(tongue)
    expect tab.texts(css(".ranking h3")) == ranked.map(spot => spot.title)
    expect tab.texts(css(".reach")) == ranked.map(spot => plan.reach(tongue, spot))
    expect tab.texts(css(".gain")) == ranked.map(spot => match plan.gain(tongue, spot) {
      0 => "Completes none by itself"
      gain => "Completes {gain.with_noun("journey")}"
    })

    last = ranked.last() else return
    tab.click("Preview {last.title}")
    then = plan.translated(tongue, last)
    expect tab.texts(css(".preview dd"))
      == ["{complete} → {then.complete(tongue)}", "{switches} → {then.all_switches(tongue)}"]
    expect tab.texts(css(".verdict .badge")) == then.trips.map(trip => then.verdict(tongue, trip))
    expect tab.texts(css(".reach")) == then.ranking(tongue).map(spot => then.reach(tongue, spot))
  })
}

// These pages need Chromium, which is too slow for hundreds of boards.
test "the board, the screens and the fallbacks agree with the plain version" with test_tabs {
  set_time_limit(2m)
  seed = each(0..6)
  (plan, tongue) = (drawn_plan(seed), Tongue.all[seed % 3])
  play(() => {
    tab = plan.save().open_tab("/")
    expect tab.texts(css(".score strong")) == Tongue.all.map(it => "{plan.complete(it)}")
    expect tab.texts(css(".counts")) == Tongue.all.map(it => plan.counts(it))
    expect tab.texts(css(".next b")) == Tongue.all.filter_map(it => plan.ranking(it).first()?.title)
    expect tab.texts(css(".miniature"))
      == plan.trips.flat_map(trip => Tongue.all.map(it => plan.verdict(it, trip)))

    tab.click(css(".language-card h2 a", text: tongue.title))
    tab.click("Fallback")
    choices = [tongue] + Tongue.all.filter(other => other != tongue)
    expect tab.texts(css("tbody td:not(:last-child)"))
      == choices.flat_map(other => plan.with_fallback(tongue, other))

    tab.click("Screens")
    expect tab.texts(css("tbody td:not(:last-child)")) == Spot.all.flat_map(spot => {
      shown = Tongue.all.map(it => if plan.ready(it).has(spot) {
        "Ready"
      } else {
        plan.shown_in(it, spot)
      })

      [Text(spot.title), ""] + shown + ["{plan.visits(spot)}"]
    })
  })
}

test "the forecast agrees with the plain version, and so does the board once it's shipped"
    with test_tabs {
  set_time_limit(2m)
  seed = each(0..6)

  // The second plan says which languages have prepared each screen. Every screen has a change.
  (plan, prepared) = (drawn_plan(seed), drawn_plan(seed + 100))
  picked = Spot.all.filter(spot => (Int(spot) + seed) % 4 <= seed % 3)
  then = plan.shipped(picked, prepared)
  play(() => {
    admin = plan.save()
    for spot in Spot.all { announce_for(admin, spot.title) }
    for tongue in Tongue.all {
      for spot in prepared.ready(tongue) { prepare(admin, tongue.title, spot.title) }
    }

    tab = admin.open_tab("/changes")
    for spot in picked { tab.click("Pick {spot.title}") }
    expect tab.texts(css(".forecast td")) == Tongue.all.flat_map(it => plan.outlook(then, it))
    expect tab.texts(css(".forecast strong"))
      == Tongue.all.flat_map(it => plan.differences(then, it))

    for target in ["Ship {picked.size.with_noun("change")}", "Ship", "Board"] { tab.click(target) }
    expect tab.texts(css(".score strong")) == Tongue.all.map(it => "{then.complete(it)}")
    expect tab.texts(css(".counts")) == Tongue.all.map(it => then.counts(it))
    expect tab.texts(css(".wording-counts .badge")) == Tongue.all.flat_map(tongue => {
      unprepared = plan.ready(tongue).filter(spot => not prepared.ready(tongue).has(spot))
      lost = unprepared.count(spot => picked.has(spot))
      counts: List<Text> = ["{unprepared.size - lost} at risk", "{lost} out of date"]
      counts.filter(it => not it.starts_with("0"))
    })
  })
}

// Few drawn boards have no switches. With a journey for each screen, these never have any.
test "a card or a page only has 0 switches when every journey is complete" with test_tabs {
  set_time_limit(2m)
  (ready_count, fallback) = (each(0, 3, 4), each(Tongue.tamil, Tongue.hindi))
  var plan = drawn_plan(0)
  for i, spot in Spot.all {
    plan.trips[i] = Trip { first: spot, rest: [none; 3] }
    plan.launches[0].is_ready[i] = i < ready_count
  }

  plan.launches[0].fallback = fallback
  play(() => {
    tab = plan.save().open_tab("/")
    counts = tab.texts(css(".counts"))
    expect counts == Tongue.all.map(it => plan.counts(it))
    expect counts[0].contains("switch") == (ready_count == 4)
    tab.click(css(".language-card h2 a", text: "Tamil"))
    expect tab.texts(css(".stats dd"))[1] == if ready_count == 4 { "0" } else { "—" }
  })
}
