// A manager's form for moving a change that was announced for the wrong screen.
import widgets/dialog
import widgets/toasts
import ../../share/board { Board, Change, ChangeId, PlacedChange, ScreenId }
import ../../src/changes
import ./screen_field { ScreenField }

// This stays open if the change stops waiting, so that the manager is told why it wasn't moved.
// `moves_seen` has how many of each change's moves they know of. As in last_seen.stet, a move that
// the page has only followed isn't counted until the server has told them of it.
pub view MoveDialog(board: Board, opened: Change, edit moves_seen: Map<ChangeId, Int>, on.close) {
  live change = board.waiting.first_where(it => it.id == opened.id) else opened

  fn move_to(screen_id: ScreenId) {
    seen = PlacedChange { ..@change.placed(), moves: @moves_seen.get(opened.id) else 0 }
    @moves_seen[seen.id] = @change.moves
    await Server.changes.move(seen, screen_id)
    @moves_seen[seen.id] = seen.moves + 1
    toasts.show("Moved the change to “{board.screen_name(screen_id)}”.", kind: :success)
  }

  <dialog.Dialog aria-label="Move a change" on.close={on.close()}>
    // allow(unchecked-edit): The screens are just its choices, and the server checks what was seen.
    <form
      key={opened.id}
      on.submit={
        await move_to(form)
        on.close()
      }
    >
      <hgroup>
        <h2>"Move the change from “{board.screen_name(@change.screen_id)}”"</h2>
        <p>{@change.note}</p>
      </hgroup>
      <ScreenField label="Move it to" id="new-screen" board={board}/>
      <footer>
        <button type="button" on.click={on.close()}>"Cancel"</button>
        <button class="primary">"Move it"</button>
      </footer>
    </form>
  </dialog.Dialog>
}
