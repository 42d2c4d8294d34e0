// A product manager's forms for screens.
import calls { Edit }
import editing { Draft }
import icons { Icon }
import widgets/dialog
import ../../share/board { Board, Screen, trimmed }
import ../../share/marks { WaitingWork }
import ../../src/screens { ScreenDetails }
import ./layout { Field }
import ./phrases
import ./sending { request_sender }

pub view NewScreenForm() {
  <form
    class="card inline-form"
    key={1}
    on.submit={
      _ = await Server.screens.add(form)
      form.reset()
      Window.focus("new-screen")
    }
  >
    <Field label="New screen" id="new-screen" name="name" placeholder="Order summary" required/>
    <Field label="Its area (optional)" name="area" list="areas" placeholder="Checkout"/>
    <button class="primary">"Add screen"</button>
  </form>
}

// The areas that are in use, which both forms suggest.
pub view AreaSuggestions(board: Board) {
  <datalist id="areas">
    for area in board.areas() if not area.is_empty() {
      <option value={area}></option>
    }
  </datalist>
}

pub view ScreenEditor(screen: Screen, requests: request_sender, on.close) {
  var draft = Draft.of(ScreenDetails { name: screen.name, area: screen.area })

  fn save(change: Edit<ScreenDetails>) {
    typed = @draft.value() else panic("the form has just been read")
    await requests.save(_ => {
      await Server.screens.update(screen.id, change)
      [:edited(Screen { ..screen, name: typed.name, area: trimmed(typed.area) })]
    })
  }

  <dialog.Dialog aria-label="Edit a screen" on.close={on.close()}>
    <form
      edits={edit @draft}
      key={screen.id}
      on.submit={
        await save(form)
        on.close()
      }
    >
      <h2>"Edit a screen"</h2>
      <Field label="Name" value={edit @draft.name} required autofocus/>
      <Field label="Area" value={edit @draft.area} list="areas"/>
      <footer>
        <button type="button" on.click={on.close()}>"Cancel"</button>
        <button class="primary">"Save"</button>
      </footer>
    </form>
  </dialog.Dialog>
}

pub view ScreenButtons(board: Board, screen: Screen, requests: request_sender, on.edit) {
  // `waiting` is worked out before the question opens, so it's just what that said.
  fn delete() {
    change = board.waiting_change(screen.id)
    waiting = change.map(it => WaitingWork.of(board, it))
    prepared = board.languages_that_prepared(screen.id)
    goes_too: Text = if change is some(it) {
      "Its waiting change goes too: “{it.note}”, prepared in {phrases.languages(prepared)}."
    } else {
      "It has no change waiting."
    }

    if await dialog.confirm(
      "Delete “{screen.name}”?",
      detail: "It's taken off every language's list, whether it's ready or not. {goes_too}",
      accept: "Delete",
      is_destructive: true,
    ) {
      await requests.send(known => await Server.screens.delete(known.screen(screen), waiting))
    }
  }

  <div class="row-buttons">
    <button class="ghost icon small" aria-label="Edit {screen.name}" on.click={on.edit()}>
      <Icon name={icons.pencil}/>
    </button>
    <button class="ghost icon small" aria-label="Delete {screen.name}" on.click={await delete()}>
      <Icon name={icons.trash_2}/>
    </button>
  </div>
}
