import calls { Edit }
import server/access_test { Customer }
import server/scenarios { anonymous }
import server/two_worlds
import ./helpers/accounts { id_of, new_member, signed_in }
import ./helpers/lookups { board_of }
import ./helpers/requests {
  add_journey, add_language, add_screen, announce_for, calling_off, fall_back, mark, moving,
  prepare, shipping_of,
}
import ./journeys { JourneyDetails }
import ./leads
import ./main { play }
import ./people
import ./setup

// This fails if a user can see or change what's another's, or use what's only for staff. It finds
// each export by itself. What everyone is meant to share is listed here.
test "each route keeps users apart" with scenarios {
  set_time_limit(5m)
  access_test.run(play, set_up_users, [
    :shared("/_calls/account/join"),
    :shared("/_calls/reset/*"),
    :shared("/_calls/overview/get"),
    :shared("/_calls/history/page"),
    // A refusal names the language, which is on the board for all to see.
    :shared_reply("/_calls/readiness/*"),
    // Every lead works on the same screens, and may fall back on any other language.
    :shared_input("POST /_calls/readiness/set_ready", "screen_id"),
    :shared_input("POST /_calls/readiness/set_prepared", "screen_id"),
    :shared_input("POST /_calls/readiness/set_prepared", "seen"),
    :shared_input("POST /_calls/readiness/set_fallback", "fallback"),
  ])
}

// The test above lets a `:shared` route send anything. This one plays a scene twice, changing only
// a secret, and fails if any route then sends an outsider something different.
test "only a manager can tell what a member's email address is" with scenarios {
  set_time_limit(5m)
  two_worlds.run(play, worlds => {
    (admin, bo) = (signed_in("admin"), new_member("bo"))
    _ = worlds.secretly_either(
      owner: admin,
      outsiders: [bo, anonymous()],
      () => admin.post_call(Server.people.invite("Ann", "ann@example.com", :member)),
      () => admin.post_call(Server.people.invite("Ann", "amy@example.com", :member)),
    )

    // The test can't find a way to make these calls by itself.
    _ = bo.post_call(Server.setup.load_sample())
    details = JourneyDetails { name: "Buy", steps: [add_screen(admin, "Cart")] }
    journey = add_journey(admin, details.name, details.steps)
    _ = bo.post_call(Server.journeys.update(journey, Edit.of(details, details)))
    announce_for(admin, "Cart")
    _ = bo.post_call(moving(board_of(bo), "Cart", "Cart"))
    _ = bo.post_call(calling_off(board_of(bo), "Cart"))
    _ = bo.post_call(shipping_of(board_of(bo), ["Cart"]))
  })
}

const only_for_managers = """
  /_calls/people/* /_calls/screens/* /_calls/journeys/* /_calls/languages/* /_calls/leads/*
  /_calls/setup/* /_calls/changes/*
  """

// List what a lower role may use after `except`, so that a route that's added later is refused too.
const only_for_admins = """
  /_calls/setup/clear /_calls/people/* except /_calls/people/list /_calls/people/invite
  /_calls/people/withdraw /_calls/people/set_disabled
  """

// This is called for each of two users, on one server. If the test can't make an export work, it
// prints a line to add here, and a release waits for that.
fn set_up_users(name: Str) -> Customer {
  (user, signed_out, admin) = (new_member(name), new_member("old-{name}"), signed_in("admin"))
  expect signed_out.post("/_calls/sign_out", "").status() == 204
  (clerk, leaver) = (new_member("clerk-{name}", :manager), new_member("left-{name}", :manager))
  leaver_id = id_of(admin, "left-{name}")

  // The test needs a screen that's in no journey, to try deleting.
  _ = add_screen(admin, "Spare of {name}")

  // Each of the two users leads a language, so the test also tries each on the other's.
  (language, screen) =
    (add_language(admin, "Language of {name}"), add_screen(admin, "Screen of {name}"))
  _ = add_journey(admin, "Journey of {name}", [screen])
  for lead_id in [id_of(admin, name), leaver_id] {
    admin.send(Server.leads.appoint(language, lead_id))
  }

  mark(user, language, [screen], true)
  announce_for(admin, "Screen of {name}")
  prepare(user, "Language of {name}", "Screen of {name}")
  fall_back(user, language, add_language(admin, "Fallback of {name}"))

  _ = add_screen(admin, "Wrong of {name}")
  _ = add_screen(admin, "Right of {name}")
  announce_for(admin, "Wrong of {name}")

  // These only work once, so they have to come last.
  announce_for(admin, "Spare of {name}")
  page = board_of(admin)
  admin.send(moving(page, "Wrong of {name}", "Right of {name}"))
  admin.send(calling_off(page, "Spare of {name}"))
  admin.send(shipping_of(page, ["Screen of {name}"]))

  Customer {
    people: [user],
    staff: [copy admin, copy clerk],  // They may see every user's data.
    staff_only: [only_for_managers],
    refused: [(signed_out, "/_calls/account/me"), (clerk, only_for_admins)],
    leavers: [(leaver, admin.new_call(Server.people.set_disabled(leaver_id, true)))],
  }
}
