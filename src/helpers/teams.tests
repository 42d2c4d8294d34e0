// Where a scene starts from.
import server/scenarios { TestClient }
import ../setup
import ./accounts { appoint, new_member, signed_in }
import ./lookups { language_named }

// Loads the sample, and returns the admin, who then leads every language but Odia.
pub fn with_sample() -> TestClient {
  admin = signed_in("admin")
  admin.send(Server.setup.load_sample())
  admin
}

// Priya is an admin, and has loaded the sample. Kiran is a manager, and Meena is a team member.
pub data Team { priya: TestClient, kiran: TestClient, meena: TestClient }

// Kiran leads nothing, and nor does Meena unless he appoints her here.
pub fn sample_team(meena_leads: Str? = none) -> Team {
  priya = new_member("Priya", :admin)
  priya.send(Server.setup.load_sample())
  team = Team { priya, kiran: new_member("Kiran", :manager), meena: new_member("Meena") }
  if meena_leads is some(language) {
    appoint(team.kiran, language_named(team.kiran, language).id, "Meena")
  }

  team
}
