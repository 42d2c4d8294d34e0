// Orders of events that a scene can hardly bring about. src/warnings/ has the rest.

const cart = ScreenId("cart")
const tamil = LanguageId("tamil")
const change = Change { id: ChangeId("coupon"), screen_id: cart, note: "Adds a coupon box" }

fn board_where(is_prepared: Bool) -> Board {
  prepared = Set.of([cart].filter(_ => is_prepared))
  Board { languages: [Language { id: tamil, name: "Tamil", prepared }], waiting: [change] }
}

test "a refusal that comes before the page has caught up isn't owed again" {
  var known = Known.of(board_where(false))
  now = board_where(true)
  known.learn(:marked(Marks.of(now, change)))
  known.follow(now)
  expect known.change(now, change) == ChangeSighting.of(now, change)
}

test "a refusal that comes after a later change doesn't tell of that" {
  var known = Known.of(board_where(false))
  (told, now) = (board_where(true), board_where(false))
  for board in [told, now] { known.follow(board) }
  known.learn(:marked(Marks.of(told, change)))
  expect known.change(now, change).marks.value.prepared_in == [tamil]
  known.follow(now)
  expect known.change(now, change).marks.is_untold
}
