// Sends the requests that say what someone saw. Each goes by what they know, and not by what the
// page has followed, so the server refuses it and says what has changed. Only that refusal moves
// what they know on. `calls.deciding_on` couldn't say why, and forgets after ten minutes.
import calls { CallError }
import ../../share/board { Board }
import ../../share/known { Known }
import ../../share/news { News }

// A page has one of these for all its tabs and dialogs.
pub helper last_seen(board: Board) {
  var known = Known.of(board)

  // How many of the person's own saves have begun, and what each that has ended changed.
  var saves_begun = 0
  var saves_ended: List<News?> = []

  task follow {
    restart on board

    @known.follow(board)
  }

  // A request goes by what they knew when they pressed, since a warning that's still on its way
  // hasn't been shown. But it waits for their earlier saves, so that those don't stop it.
  pub fn send(request: fn(Known) fails CallError) { await send_after(@saves_begun, request) }

  // This is for a request that changes what they know, and returns how.
  pub fn save(request: fn(Known) -> News? fails CallError) {
    var changed: News? = none
    @saves_begun += 1
    await send_after(@saves_begun - 1, seen => { changed = await request(seen) }) catch e {
      @saves_ended.push(none)
      fail e
    }

    @saves_ended.push(changed)
    if changed is some(own) { @known.learn(own) }
  }

  fn send_after(earlier_saves: Int, request: fn(Known) fails CallError) {
    var seen = copy @known
    already_known = @saves_ended.size
    await until @saves_ended.size >= earlier_saves
    for own in @saves_ended[already_known..].filter_map(it => it) { seen.learn(own) }
    await request(seen) catch CallError(error) {
      for told in news.told_by(error) { @known.learn(told) }
      fail error
    }
  }
}
