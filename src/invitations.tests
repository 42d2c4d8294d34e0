// Invitations against a plain model of NOTES.md, on generated changes to people's accounts.
import server/scenarios { TestClient, checkpoint, kill, start }
import ./helpers/accounts { link_works, mailed_code, signed_in }
import ./main { play }
import ./people
import ./roles { Role }

with scenarios

// The first is the admin who is added at startup.
type Who = admin | ann | bo | cy | dee

type Deed = invite(Role) | accept | withdraw | give_role(Role) | disable | enable | crash

data Turn { by: Who, deed: Deed, to: Who }
type Turns = [Turn; 12]

// An invitation that hasn't been accepted has a sender and a link, and no client.
data Account {
  role: Role,
  is_disabled: Bool = false,
  sender: Who? = none,
  link: Text = "",
  client: TestClient? = none,
}

// Generated turns would seldom leave anyone with an invitation to lose.
const setting_up: List<Turn> = [
  Turn { by: :admin, deed: :invite(:admin), to: :ann },
  Turn { by: :ann, deed: :accept, to: :ann },
  Turn { by: :ann, deed: :invite(:manager), to: :bo },
  Turn { by: :bo, deed: :accept, to: :bo },
  Turn { by: :ann, deed: :invite(:admin), to: :cy },
  Turn { by: :bo, deed: :invite(:member), to: :dee },
]

// Returns whether the server accepted it. Who may do what is tested in people.tests.
fn ask(staff: TestClient, deed: Deed, to: Who) -> Bool {
  everyone = staff.send(Server.people.list()) catch _ { return false }
  id = everyone.first_where(it => it.email == "{to.name}@example.com")?.id else "nobody"
  reply = match deed {
    :invite(role) => staff.post_call(Server.people.invite(to.name, "{to.name}@example.com", role))
    :withdraw => staff.post_call(Server.people.withdraw(id))
    :give_role(role) => staff.post_call(Server.people.set_role(id, role))
    :disable | :enable => staff.post_call(Server.people.set_disabled(id, deed is :disable))
    :accept | :crash => panic("that isn't asked of staff")
  }

  expect reply.status() < 500
  reply.status() == 200
}

fn take_turn(edit model: Map<Who, Account>, turn: Turn) {
  Turn { by, deed, to } = turn
  if deed is :crash {
    kill()
    return start([])
  }

  if deed is :accept {
    edit invitee = model.get(to) else return
    if invitee.sender is not none and link_works(invitee.link) {
      (invitee.sender, invitee.client) = (none, signed_in(to.name))
    }

    return
  }

  // Everyone tries it, starting with its own person, until someone may.
  since = checkpoint()
  staff = (Who.all[Int(by)..] + Who.all[..Int(by)]).first_where(who => {
    model.get(who)?.client is some(client) and ask(client, deed, to)
  }) else return

  match deed {
    :invite(role) => model[to] = Account { role, sender: staff, link: mailed_code(to.name, since) }
    :withdraw => model.retain((who, _) => who != to)
    :give_role(role) => {
      if Int(role) < Int(model[to].role) { model.retain((_, it) => it.sender != to) }
      model[to].role = role
    }
    :disable => {
      model.retain((_, it) => it.sender != to)
      model[to].is_disabled = true
    }
    :enable => {
      was_disabled = replace(edit model[to].is_disabled, false)
      if was_disabled and model[to].sender is none { model[to].client = signed_in(to.name) }
    }
    :accept | :crash => {}
  }
}

test "an invitation lasts just until its last sender is disabled or demoted" (turns: Turns) {
  set_time_limit(2m)
  play(() => {
    var model = Map<Who, Account>(), links = Set<Text>()
    model[:admin] = Account { role: :admin, client: signed_in("admin") }
    for turn in setting_up + turns {
      take_turn(edit model, turn)
      for _, it in model { links.add(it.link) }

      admin = model.values()
          .first_where(
            it => it.role is :admin and not it.is_disabled and it.client is not none
          )?.client
        else panic("an admin is always left")
      listed = admin.send(Server.people.list())
      expect listed.map(it => (it.email, it.is_invited)).sorted()
        == model.map((who, it) => ("{who.name}@example.com", it.sender is not none)).sorted()
    }

    for link in links {
      if not model.any((_, it) => it.link == link) { expect not link_works(link) }
    }
  })
}
