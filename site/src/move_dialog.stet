// A manager's form for moving a change that was announced for the wrong screen.
import widgets/dialog
import widgets/toasts
import ../../share/board { Board, Change, ScreenId }
import ../../share/marks { Marks }
import ../../src/changes
import ./screen_field { ScreenField }
import ./sending { request_sender }

// This stays open if the change stops waiting, so that the manager is told why it wasn't moved.
pub view MoveDialog(board: Board, opened: Change, requests: request_sender, on.close) {
  live change = board.waiting.first_where(it => it.id == opened.id) else opened

  fn move_to(screen_id: ScreenId) {
    await requests.save(known => {
      placed = known.place(@change)
      await Server.changes.move(placed, screen_id)
      [:moved(Marks.of(board, Change { ..@change, screen_id }), placed.moves + 1)]
    })

    toasts.show("Moved the change to “{board.screen_name(screen_id)}”.", kind: :success)
  }

  <dialog.Dialog aria-label="Move a change" on.close={on.close()}>
    // allow(unchecked-edit): The screens are just its choices, and the server checks what was seen.
    <form
      key={opened.id}
      on.submit={
        await move_to(form)
        on.close()
      }
    >
      <hgroup>
        <h2>"Move the change from “{board.screen_name(@change.screen_id)}”"</h2>
        <p>{@change.note}</p>
      </hgroup>
      <ScreenField label="Move it to" id="new-screen" board={board}/>
      <footer>
        <button type="button" on.click={on.close()}>"Cancel"</button>
        <button class="primary">"Move it"</button>
      </footer>
    </form>
  </dialog.Dialog>
}
