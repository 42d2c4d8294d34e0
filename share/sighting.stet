// How a request says that someone hasn't been told of a change that their page has shown.

// `value` is what they go by. `is_untold` says that the page has followed a change to it, even one
// that has since been changed back, and that they haven't been told.
pub data Sighting<T> { value: T, is_untold: Bool }

// This is from someone who has been told of everything that their page has shown.
pub fn Sighting.of<T>(take value: T) -> Sighting<T> { Sighting { value, is_untold: false } }

pub fn Sighting.follow<T: Equal>(edit self, shown: T) {
  if shown != @value { @is_untold = true }
}

// Whether they're owed a warning.
pub fn Sighting.is_behind<T: Equal>(self, saved: T) -> Bool { @is_untold or @value != saved }
