// A product manager's pages for adding a journey and for changing one.
import calls
import drafts
import editing { Draft }
import router
import widgets/dialog
import ../../share/board { Board, Journey, JourneyId, Steps }
import ../../src/journeys { JourneyDetails }
import ../../src/overview
import ./layout { Field, Missing, PlannersOnly }
import ./miniature { Legend, Miniature }
import ./phrases
import ./step_picker { StepPicker }

view NewJourneyPage() at "/new-journey" in PlannersOnly {
  live board = await Server.overview.get()
  var draft = Draft<JourneyDetails>.blank()

  <title>"Add a journey"</title>
  <h1>"Add a journey"</h1>
  <form
    edits={edit @draft}
    key={1}
    on.submit={
      id = await Server.journeys.add(form)
      router.push("/journeys/{id}")
    }
  >
    <JourneyFields board={@board} draft={edit @draft}/>
    <drafts.Autosave name="new journey"/>
    <footer>
      <button
        type="button"
        on.click={
          form.reset()
          router.push("/journeys")
        }
      >
        "Cancel"
      </button>
      <button class="primary">"Save journey"</button>
    </footer>
  </form>
}

view EditJourneyPage(id: Text) at "/journeys/{id}/edit" in PlannersOnly {
  live board = await Server.overview.get()

  <title>"Edit a journey"</title>
  if @board.journey(JourneyId(id)) is some(journey) {
    <header>
      <h1>"Edit a journey"</h1>
      <DeleteButton journey={journey}/>
    </header>
    <JourneyEditor board={@board} journey={journey}/>
  } else {
    <Missing what="journey"/>
  }
}

view JourneyEditor(board: Board, journey: Journey) {
  var draft = Draft.of(JourneyDetails { name: journey.name, steps: journey.steps })

  <form
    edits={edit @draft}
    key={journey.id}
    on.submit={
      await Server.journeys.update(journey.id, form)
      router.push("/journeys/{journey.id}")
    }
  >
    <JourneyFields board={board} draft={edit @draft}/>

    // If another manager saves first, the form asks whose steps to keep, and this shows theirs.
    if @draft.steps.value() != journey.steps {
      <p class="muted">"Saved now: {phrases.steps(board, journey)}"</p>
    }
    <drafts.Autosave name="journey"/>
    <footer>
      <button
        type="button"
        on.click={
          form.reset()
          router.push("/journeys/{journey.id}")
        }
      >
        "Cancel"
      </button>
      <button class="primary">"Save journey"</button>
    </footer>
  </form>
}

view JourneyFields(board: Board, edit draft: Draft<JourneyDetails>) {
  <div class="columns">
    <div class="stack">
      <Field label="Name" value={edit @draft.name} placeholder="Search and pay by UPI" required/>
      <StepPicker board={board} steps={edit @draft.steps}/>
    </div>
    <DraftMiniatures board={board} steps={@draft.steps.value()}/>
  </div>
}

// How the journey would go in each language, as it stands in the form.
view DraftMiniatures(board: Board, steps: Steps?) {
  <aside class="card stack draft-miniatures">
    <h2>"What shoppers would see"</h2>
    if steps is some(chosen) and not board.languages.is_empty() {
      journey = Journey { id: JourneyId("unsaved"), name: "Unsaved", steps: chosen }
      <Legend/>
      <ul>
        for language in board.languages {
          <li>
            <b>{language.name}</b><Miniature board={board} language={language} journey={journey}/>
          </li>
        }
      </ul>
    } else {
      <p class="muted">"The journey is drawn here in each language as you add its steps."</p>
    }
  </aside>
}

view DeleteButton(journey: Journey) {
  live decision = calls.deciding_on(journey)

  <button
    class="ghost danger"
    on.click={
      question = "Delete “{journey.name}”?"
      detail = "Its screens stay on the board."
      if await dialog.confirm(question, detail: detail, accept: "Delete", is_destructive: true) {
        await Server.journeys.delete(@decision.seen)
        router.push("/journeys")
      }
    }
  >
    "Delete journey"
  </button>
}
