// When two names read the same. Names are saved as they were typed, since the joiners that can't be
// seen by themselves do shape the letters in scripts such as Devanagari and Malayalam.
import calls
import unicode
import server/store

// What a reader makes of a name, whatever its capitals, its spacing and the characters in it that
// can't be seen. It's empty if there's nothing to read.
pub fn reading(name: Str) -> Text {
  var seen = ""
  for char in name.chars {
    if char.is_space() or not is_invisible(char) { seen.push_char(char) }
  }

  unicode.name_key(unicode.words(seen).join(" "))
}

pub fn check_readable(name: Str) {
  if reading(name) == "" {
    fail calls.invalid("Enter a name that can be seen.", field: "name")
  }
}

// The name of a row, other than the one with this id, that reads the same as `name`.
pub fn namesake<K: store.SavedKey + Equal, V: Equal + Copy + Owned, By: store.Indexes<K, V>>(
  rows: store.Table<K, V, store.InMemory, By>,
  id: K,
  name: Str,
  name_of: fn(V) -> Text,
) -> Text? {
  read_as = reading(name)
  (_, other) = try rows.all()
    .to_list()
    .first_where(((other_id, it)) => other_id != id and reading(name_of(it)) == read_as)
  name_of(other)
}

// The second test covers the first, but a proof can't tell that.
pub fn is_english(name: Str) -> Bool {
  is_plainly_english(name) or reading(name) == reading("English")
}

// What a start refuses. An earlier release could save English with a mark that can't be seen.
pub fn is_plainly_english(name: Str) -> Bool {
  unicode.name_key(name) == unicode.name_key("English")
}

fn is_invisible(char: Char) -> Bool {
  unicode.is_default_ignorable(char) or unicode.category(char) is :control
}

expect reading(" Order \u{A0}\tPLACED\u{200E} ") == "order placed"
expect reading("\u{200B} \u{AD}\u{1}") == ""

// A vowel sign, a nukta or a space between words can be seen.
expect reading("कल") != reading("काल") and reading("जरा") != reading("ज़रा")
expect reading("Check out") != reading("Checkout")
