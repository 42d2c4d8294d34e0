// A product manager's form for adding a language, which leads on to appointing its leads.
import router
import widgets/dialog
import ../../src/languages
import ./layout { Field }

// The languages in the Eighth Schedule to India's constitution. Any other name can be typed too.
const suggested_names: List<Text> = [
  "Assamese", "Bengali", "Bodo", "Dogri", "Gujarati", "Hindi", "Kannada", "Kashmiri", "Konkani",
  "Maithili", "Malayalam", "Manipuri", "Marathi", "Nepali", "Odia", "Punjabi", "Sanskrit",
  "Santali", "Sindhi", "Tamil", "Telugu", "Urdu",
]

pub view NewLanguageDialog(on.close) {
  <dialog.Dialog aria-label="Add a language" on.close={on.close()}>
    <form
      key={1}
      on.submit={
        id = await Server.languages.add(form)
        router.push("/languages/{id}?tab=settings")
      }
    >
      <h2>"Add a language"</h2>
      <Field label="Language" name="name" list="languages" autocomplete="off" required autofocus/>
      <datalist id="languages">
        for name in suggested_names { <option value={name}></option> }
      </datalist>
      <Field label="Launch date (optional)" name="launch" type="date"/>
      <footer>
        <button type="button" on.click={on.close()}>"Cancel"</button>
        <button class="primary">"Add language"</button>
      </footer>
    </form>
  </dialog.Dialog>
}
