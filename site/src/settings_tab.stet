// What a product manager decides about a language: its leads, its name and its launch date.
import calls { Edit }
import editing { Draft }
import router
import text_search
import widgets/combobox { MultiSelect, Option }
import widgets/dialog
import widgets/toasts
import ../../share/board { Language, NamedLanguage }
import ../../src/languages { LanguageDetails }
import ../../src/leads
import ../../src/people
import ./layout { Field }
import ./phrases
import ./sending { request_sender }

pub view SettingsTab(language: Language, requests: request_sender) {
  <div class="columns">
    <LeadPicker language={language}/>
    <DetailsForm language={language} requests={requests}/>
  </div>
}

view LeadPicker(language: Language) {
  var search = ""
  live everyone = Server.people.list()
  live chosen = language.leads.map(lead => Option { value: lead.id, label: lead.name })
  live offered = @everyone.map(listed => {
    listed
      .filter(it => not it.is_disabled and text_search.contains("{it.name} {it.email}", @search))
      .map(it => Option { value: it.id, label: it.name })
  })

  // Only the difference is sent, so another manager's appointment isn't undone.
  fn change_leads(wanted: List<Option>) {
    for lead in wanted {
      if not @chosen.has(lead) { Server.leads.appoint(language.id, lead.value) }
    }

    for lead in @chosen {
      if not wanted.has(lead) { Server.leads.release(language.id, lead.value) }
    }
  }

  <div class="card stack">
    <hgroup>
      <h2>"Leads"</h2>
      <p>"Only they can mark screens ready in {language.name}, or name its fallback."</p>
    </hgroup>
    <MultiSelect
      aria-label="Leads"
      placeholder="Type a name"
      chosen={@chosen}
      options={@offered}
      on.search={@search = value}
      on.change={change_leads(value)}
    >
      // Two people may share a name.
      view row(option) {
        {option.label}
        <small class="muted">
          " {(@everyone else []).first_where(it => it.id == option.value)?.email else ""}"
        </small>
      }
    </MultiSelect>
    <p class="muted">
      "Someone missing? "<a href="/people">"Invite them"</a>", and then appoint them here."
    </p>
  </div>
}

view DetailsForm(language: Language, requests: request_sender) {
  var draft = Draft.of(LanguageDetails { name: language.name, launch: language.launch })

  fn save(change: Edit<LanguageDetails>) {
    typed = @draft.name.value()
    await requests.save(_ => {
      await Server.languages.update(language.id, change)
      name = typed else language.name
      if name == language.name { return [] }
      [:renamed(NamedLanguage { id: language.id, name, renames: language.renames + 1 })]
    })
  }

  <form
    class="card"
    edits={edit @draft}
    key={language.id}
    on.submit={
      await save(form)
      toasts.show("Saved.", kind: :success)
    }
  >
    <h2>"Details"</h2>
    <Field label="Name" value={edit @draft.name} required/>
    <Field label="Launch date (optional)" type="date" value={edit @draft.launch}/>
    <footer>
      <DeleteButton language={language}/>
      <button class="primary">"Save"</button>
    </footer>
  </form>
}

view DeleteButton(language: Language) {
  live decision = calls.deciding_on(language)

  <button
    type="button"
    class="ghost danger"
    on.click={
      detail = "It has {phrases.screens(language.ready.size)} marked ready. This can't be undone."
      if await dialog.confirm(
        "Delete {language.name}?",
        detail: detail,
        accept: "Delete",
        is_destructive: true,
      ) {
        await Server.languages.delete(@decision.seen)
        router.push("/")
      }
    }
  >
    "Delete language"
  </button>
}
