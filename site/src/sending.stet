// Sends the requests that may need a warning, as share/known.stet describes. `calls.deciding_on`
// couldn't say why one was refused, and forgets after ten minutes.
import calls { CallError }
import ../../share/board { Board, Change }
import ../../share/known { Known }
import ../../share/news { News }

// A page has one of these for all its tabs and dialogs.
pub helper request_sender(board: Board) {
  var known = Known.of(board)

  // What the person's own saves have changed, and how many of those have begun and ended.
  var own_work: List<News> = []
  var saves_begun = 0
  var saves_ended = 0

  task follow {
    restart on board

    @known.follow(board)
  }

  pub fn pick(change: Change) { @known.pick(board, change) }

  // A request goes by what they knew when they pressed, since a warning that's still on its way
  // hasn't been shown. But it waits for their earlier saves, so that those don't stop it.
  pub fn send(request: fn(Known) fails CallError) { await send_after(@saves_begun, request) }

  // This is for a request that changes what they know, and returns how.
  pub fn save(request: fn(Known) -> List<News> fails CallError) {
    place = @saves_begun
    @saves_begun += 1

    // However this ends, the requests behind it go on.
    on_exit(() => @saves_ended += 1)
    await send_after(place, at_press => {
      for own in await request(at_press) {
        @known.learn(own)
        @own_work.push(own)
      }
    })
  }

  fn send_after(earlier_saves: Int, request: fn(Known) fails CallError) {
    var at_press = copy @known
    already_known = @own_work.size
    await until @saves_ended >= earlier_saves
    for own in @own_work[already_known..] { at_press.learn(own) }
    await request(at_press) catch CallError(error) {
      for told in news.told_by(error) { @known.learn(told) }
      fail error
    }
  }
}
