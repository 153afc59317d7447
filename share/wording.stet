// When two texts read the same to a person.
import unicode

// Capitals, the kind or number of spaces, and characters that don't show make no difference.
pub fn reading(text: Str) -> Text {
  var visible = ""
  for char in text.chars {
    if not unicode.is_default_ignorable(char) { visible.push_char(char) }
  }

  unicode.words(unicode.name_key(visible)).join(" ")
}
