// How a request says that someone hasn't been told of a change that their page has shown.
import ./board { Board, Change, ScreenId }
import ./marks { Marks }

// `value` is what they go by. `is_untold` says that the page has followed a change to it, even one
// that has since been changed back, and that they haven't been told.
pub data Sighting<T> { value: T, is_untold: Bool = false }

// This is from someone who has been told of everything that their page has shown.
pub fn Sighting.of<T>(take value: T) -> Sighting<T> { Sighting { value } }

pub fn Sighting.follow<T: Equal>(edit self, shown: T) {
  if shown != @value { @is_untold = true }
}

// Whether they're owed a warning.
pub fn Sighting.is_behind<T: Equal>(self, saved: T) -> Bool { @is_untold or @value != saved }

// What a manager goes by in shipping a change or calling it off. `marks` are the last that the page
// showed. If it has followed a move that they haven't been told of, the refusal has to name the
// screen where they knew the change to be, which is `moved_from`.
pub data ChangeSighting { marks: Sighting<Marks>, moved_from: ScreenId? = none }

pub fn ChangeSighting.of(board: Board, change: Change) -> ChangeSighting {
  ChangeSighting { marks: Sighting.of(Marks.of(board, change)) }
}

pub fn ChangeSighting.screen_id(self) -> ScreenId { @marks.value.screen_id }
