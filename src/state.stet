// What the server saves, and the rules that it follows. Rows are held in memory, and each change is
// synced to a log on disk before the reply is sent.
import time
import unicode
import server/members
import server/saved_state
import server/store
import ../share/board { Area, JourneyId, LanguageId, Name, ScreenId, Steps }
import ./roles { Role }

pub type UserName = Text
  where not it.is_blank() and it.char_count() <= 100, "Enter a name of up to 100 characters."

pub data Screen { name: Name, area: Area }
pub data ScreenIndexes { name: store.Index<Text> }

pub ScreenIndexes is store.Indexes<ScreenId, Screen> {
  fn add_keys(edit self, _id: ScreenId, screen: Screen) {
    @name.add_unique(unicode.name_key(screen.name))
  }
}

pub data Journey { name: Name, steps: Steps }
pub data JourneyIndexes { name: store.Index<Text> }

pub JourneyIndexes is store.Indexes<JourneyId, Journey> {
  fn add_keys(edit self, _id: JourneyId, journey: Journey) {
    @name.add_unique(unicode.name_key(journey.name))
  }
}

pub data Language { name: Name, launch: time.Date? = none }
pub data LanguageIndexes { name: store.Index<Text> }

pub LanguageIndexes is store.Indexes<LanguageId, Language> {
  fn add_keys(edit self, _id: LanguageId, language: Language) {
    @name.add_unique(unicode.name_key(language.name))
  }
}

// Everyone who is signed in may see all of these rows. Email addresses aren't among them.
pub type State {
  pub names: store.Table<Text, UserName> = store.Table(),  // by user id
  pub screens: store.Table<ScreenId, Screen, store.InMemory, ScreenIndexes> = store.Table(),
  pub journeys: store.Table<JourneyId, Journey, store.InMemory, JourneyIndexes> = store.Table(),
  pub languages: store.Table<LanguageId, Language, store.InMemory, LanguageIndexes> = store.Table(),
  pub leads: store.Table<(LanguageId, Text), ()> = store.Table(),  // by language and user id
}

pub State is store.Tables

pub const database = saved_state.Database<State>.new()

// Users sign in with an email address that they've shown is theirs. Their session is in a cookie.
pub const store_options: saved_state.Options = saved_state.Options {
  members: members.Options {
    token_transport: :cookie,
    names: :confirmed_emails,
    top_role: Role.admin.rank(),  // so that an admin who leaves can be disabled by another
  },
}

pub State is saved_state.Stored {
  keeps_members = true
  keeps_jobs = true
  staff_role = Role.manager.rank()  // The lowest rank for an export that takes `Staff`.

  // This runs after every change, and nothing is saved if a rule is broken. Each `proved require`
  // has `stet prove` show that no mutation breaks that rule, including any that's added later.
  fn rules(before: State, after: State, edit tx: saved_state.Tx) {
    // A new table won't compile until it's listed here.
    State { names, screens, journeys, languages, leads } = after
    is_manager = tx.role >= Role.manager.rank()

    only_own_name = names.all_changes(before.names, (user_id, _, _) => user_id == tx.user_id)
    tx.guard_rule("only a manager can set someone else's name", only_own_name or is_manager)

    same_plan = screens.all_changes(before.screens, (_, _, _) => false)
      and journeys.all_changes(before.journeys, (_, _, _) => false)
      and languages.all_changes(before.languages, (_, _, _) => false)
      and leads.all_changes(before.leads, (_, _, _) => false)
    kept_plan = tx.keeps_rule("only a manager can change the plan", is_manager or same_plan)
    proved require kept_plan
  }

  // These run after every change too, and on all the rows when a new release starts.
  fn invariants(before: State, after: State, edit checks: saved_state.Checks) {
    State { screens, journeys, languages, leads, .. } = after

    steps_exist = journeys.all_new_values(
      before.journeys,
      journey => journey.steps,
      steps => steps.all(id => screens.has(id)),
    )
      and screens.all_changes(before.screens, (id, _, _) => {
        screens.has(id) or after.journeys_through(id).is_empty()
      })

    checks.guard_rule("every step of a journey is a screen", steps_exist)

    has_language = leads.all_changes(
      before.leads,
      (key, _, lead) => lead is none or languages.has(key.0),
    )
      and languages.all_changes(
        before.languages,
        (id, _, _) => languages.has(id) or leads.count_under(id) == 0,
      )
    checks.guard_rule("a lead's language is on the board", has_language)
  }
}

pub fn State.journeys_through(self, screen_id: ScreenId) -> List<Journey> {
  @journeys.all().values().filter(journey => journey.steps.has(screen_id))
}
