// Signing in, and a user's own account.
import calls
import server/backend { Password, Session, User }
import ../share/board { LanguageId }
import ./access
import ./names
import ./state { database, State }

pub type UserName = state.UserName

pub fn name_of(db: State, user_id: Str) -> Text { db.names.get(user_id) else "" }

// None removes the name. This is only for someone who has never signed in, and so has written
// nothing, since the history shows an entry under its author's name.
pub fn set_name(edit db: State, user_id: Str, name: UserName?) {
  if db.has_entries_by(user_id) { panic("someone who has never signed in has no entries") }
  if name is some(it) { db.names.put(user_id, it) } else { db.names.remove(user_id) }
}

// Someone who already has a namesake may keep their name, as when they're invited again.
pub fn check_name_is_free(db: State, user_id: Str, name: Str) {
  read_as = names.reading(name)
  if db.names.get(user_id) is some(own) and names.reading(own) == read_as { return }
  if db.names.all().values().first_where(it => names.reading(it) == read_as) is some(taken) {
    fail calls.invalid(
      "Someone is already called “{taken}”. Add a surname or an initial to tell them apart.",
      field: "name",
    )
  }
}

// Who is signed in, and which buttons the page should offer them.
pub data Me { id: Text, name: Text, may_plan: Bool, is_admin: Bool, leads: List<LanguageId> }

export query me(user: User, db: State) -> Me {
  claim succeeds and every id: LanguageId {
    result.leads.has(id) == (db.languages.has(id) and db.leads.has((id, user.id)))
  }

  Me {
    id: user.id,
    name: name_of(db, user.id),
    may_plan: access.may_plan(user.role),
    is_admin: access.is_admin(user.role),
    leads: db.languages.all().keys().filter(id => access.may_lead(db, user.id, id)),
  }
}

// Everyone is invited (people.stet), so no page calls this. It tells anyone who does why not.
export mutation join(
  edit _session: Session,
  name: UserName,
  email: Text,
  password: Password,
  code: Text?,
) by anyone {
  safe to repeat

  _ = (name, email, password, code)  // A leading _ would rename them in the request too.
  fail calls.forbidden("You need an invitation to join.")
}

export mutation sign_in(edit session: Session, email: Text, password: Password) by anyone {
  safe to repeat

  backend.sign_in(edit session, email, password, database)
}

export mutation change_password(
  edit session: Session,
  user: User,
  old_password: Password,
  new_password: Password,
) {
  backend.change_password(edit session, user, old_password, new_password, database, (_, _) => {})
}
