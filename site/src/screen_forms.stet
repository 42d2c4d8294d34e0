// A product manager's forms for screens.
import calls
import editing { Draft }
import icons { Icon }
import widgets/dialog
import ../../share/board { Board, Screen }
import ../../src/screens { ScreenDetails }
import ./layout { Field }

pub view NewScreenForm() {
  <form
    class="card inline-form"
    key={1}
    on.submit={
      _ = await Server.screens.add(form)
      form.reset()
      Window.focus("new-screen")
    }
  >
    <Field label="New screen" id="new-screen" name="name" placeholder="Order summary" required/>
    <Field label="Its area (optional)" name="area" list="areas" placeholder="Checkout"/>
    <button class="primary">"Add screen"</button>
  </form>
}

// The areas that are in use, which both forms suggest.
pub view AreaSuggestions(board: Board) {
  <datalist id="areas">
    for area in board.areas() if not area.is_empty() {
      <option value={area}></option>
    }
  </datalist>
}

pub view ScreenEditor(screen: Screen, on.close) {
  var draft = Draft.of(ScreenDetails { name: screen.name, area: screen.area })

  <dialog.Dialog aria-label="Edit a screen" on.close={on.close()}>
    <form
      edits={edit @draft}
      key={screen.id}
      on.submit={
        await Server.screens.update(screen.id, form)
        on.close()
      }
    >
      <h2>"Edit a screen"</h2>
      <Field label="Name" value={edit @draft.name} required autofocus/>
      <Field label="Area" value={edit @draft.area} list="areas"/>
      <footer>
        <button type="button" on.click={on.close()}>"Cancel"</button>
        <button class="primary">"Save"</button>
      </footer>
    </form>
  </dialog.Dialog>
}

pub view ScreenButtons(screen: Screen, on.edit) {
  live decision = calls.deciding_on(screen)

  <div class="row-buttons">
    <button class="ghost icon small" aria-label="Edit {screen.name}" on.click={on.edit()}>
      <Icon name={icons.pencil}/>
    </button>
    <button
      class="ghost icon small"
      aria-label="Delete {screen.name}"
      on.click={
        detail = "It's taken off every language's list, whether it's ready or not. Any change that's waiting for it goes too."
        if await dialog.confirm(
          "Delete “{screen.name}”?",
          detail: detail,
          accept: "Delete",
          is_destructive: true,
        ) {
          await Server.screens.delete(@decision.seen)
        }
      }
    >
      <Icon name={icons.trash_2}/>
    </button>
  </div>
}
