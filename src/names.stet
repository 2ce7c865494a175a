// The names of grades, loads and bins.
import unicode

pub type Name = Text where is_name(it), "must be one line of text, and not blank"

fn is_name(text: Str) -> Bool {
  not key(text).is_empty() and text.char_list().all(char => not char.is_unsafe_to_print())
}

// Names have the same key if they differ only in what a reader can't see: the kind and amount of
// space around their words, invisible characters, or how an accent is encoded. Capitals can be
// seen, so this isn't unicode.name_key.
pub fn key(name: Str) -> Text {
  var visible = ""
  for char in name.chars {
    if not unicode.is_default_ignorable(char) { visible.push_char(char) }
  }

  unicode.nfc(unicode.words(visible).join(" "))
}
