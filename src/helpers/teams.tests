// Where a scene starts from.
import server/scenarios { TestClient }
import ../leads
import ../setup
import ./accounts { id_of, invited, signed_in }
import ./lookups { language_named }

// Loads the sample, and returns the admin, who then leads every language but Odia.
pub fn with_sample() -> TestClient {
  admin = signed_in("admin")
  admin.send(Server.setup.load_sample())
  admin
}

// Priya is an admin, and has loaded the sample. Kiran is a manager, and Meena is a team member.
// Neither of them leads anything.
pub data Team { priya: TestClient, kiran: TestClient, meena: TestClient }

pub fn team_with_sample() -> Team {
  (priya, _) = invited("Priya", :admin)
  priya.send(Server.setup.load_sample())
  Team { priya, kiran: invited("Kiran", :manager).0, meena: invited("Meena").0 }
}

// The team and the sample, with Meena appointed to Tamil.
pub fn team() -> Team {
  people = team_with_sample()
  (tamil, meena) = (language_named(people.kiran, "Tamil"), id_of(people.kiran, "Meena"))
  people.kiran.send(Server.leads.appoint(tamil, meena))
  people
}
