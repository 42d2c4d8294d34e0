// The product managers' list of accounts. Anyone else's query is refused, and they get the error
// page.
import avatar { Avatar }
import fields
import icons { Icon }
import locale
import extra/data_table
import widgets/dialog
import widgets/menus { Menu, MenuItem }
import widgets/toasts
import ../../share/board { Board }
import ../../src/account
import ../../src/overview
import ../../src/people { Person }
import ../../src/roles { Role }
import ./layout { Field, Shell }

data PersonRow { id: Text, name: Text, email: Text, role: Text, leads: Text }

PersonRow is fields.Fields

fn row_for(board: Board, person: Person) -> PersonRow {
  led = board.languages.filter(language => language.leads.any(lead => lead.id == person.id))
  PersonRow {
    id: person.id,
    name: person.name,
    email: person.email,
    role: person.role.label,
    leads: led.map(language => language.name).join(", "),
  }
}

view PeoplePage() at "/people" in Shell {
  live everyone = await Server.people.list()
  live me = await Server.account.me()
  live board = await Server.overview.get()
  live rows = @everyone.map(person => row_for(@board, person))
  live columns = [
    data_table.column("name", "Name"),
    data_table.column("email", "Email"),
    data_table.column("role", "Role"),
    data_table.column("leads", "Leads", cell_class: "wrap"),
    data_table.actions_column("Change"),
  ]
  live table = data_table.table(@rows, row => row.id, @columns, is_paged: false)

  <title>"People"</title>
  <header>
    <hgroup>
      <h1>"People"</h1>
      <p>"Everyone here can see the board. Leads are appointed on each language's page."</p>
    </hgroup>
  </header>
  <InviteForm is_admin={@me.is_admin}/>
  <data_table.Table table={@table} label="People">
    view cell(row, field) {
      person = @everyone.first_where(it => it.id == row.id) else return
      match field {
        "name" => <PersonName person={person}/>
        "actions" => if person.may_change { <PersonMenu person={person} is_admin={@me.is_admin}/> }
        else => "{@table.cell_text(row, field)}"
      }
    }
  </data_table.Table>
}

view InviteForm(is_admin: Bool) {
  <form
    class="card inline-form"
    key={1}
    on.submit={
      await Server.people.invite(form)
      form.reset()
      toasts.show("They'll get an email with a link to choose a password.", kind: :success)
    }
  >
    <Field label="Their name" name="name" required autocomplete="off"/>
    <Field label="Their email" name="email" type="email" required autocomplete="off"/>
    <div>
      <label>
        "Their role"
        <select name="role">
          for role in Role.all if is_admin or role is :member key role {
            <option value={role}>{role.label}</option>
          }
        </select>
      </label>
    </div>
    <button class="primary">"Invite"</button>
  </form>
}

view PersonName(person: Person) {
  <span class="person">
    <Avatar name={person.name}/>
    {person.name}
    if person.is_disabled {
      <span class="badge danger">"Disabled"</span>
    } else if person.is_invited {
      <span class="badge">"Invited"</span>
    }
  </span>
}

view PersonMenu(person: Person, is_admin: Bool) {
  <Menu class="ghost icon small" aria-label="Change {person.email}">
    view label() { <Icon name={icons.ellipsis}/> }
    for role in Role.all if is_admin and role != person.role key role {
      <MenuItem on.click={give_role(person, role)}>"Make {role.label.lower_ascii()}"</MenuItem>
    }
    if person.is_disabled {
      <MenuItem on.click={Server.people.set_disabled(person.id, false)}>"Enable"</MenuItem>
    } else {
      <MenuItem on.click={disable(person)}>"Disable"</MenuItem>
    }
    if person.is_invited {
      <MenuItem on.click={Server.people.withdraw(person.id)}>"Withdraw invitation"</MenuItem>
    }
  </Menu>
}

action give_role(person: Person, role: Role) {
  overlap if running

  detail = "An admin can clear the board, and can demote or disable any other admin, including you."
  if role != :admin or await dialog.confirm("Make {person.name} an admin?", detail: detail) {
    report_withdrawn(person, await Server.people.set_role(person.id, role))
  }
}

action disable(person: Person) {
  overlap if running

  detail = "They'll be signed out, and will stop leading any language. Any invitations of theirs that haven't been accepted are withdrawn."
  if await dialog.confirm(
    "Disable {person.name}?",
    detail: detail,
    accept: "Disable them",
    is_destructive: true,
  ) {
    report_withdrawn(person, await Server.people.set_disabled(person.id, true))
  }
}

// This stays until it's dismissed, since some of them may have to be invited again.
fn report_withdrawn(sender: Person, names: [Text]) {
  if names.is_empty() { return }
  invitations = if names.size == 1 { "invitation" } else { "invitations" }
  toasts.show(
    "Withdrew the {invitations} that {sender.name} sent to {locale.list(names)}.",
    kind: :warning,
    duration: 0s,
  )
}
