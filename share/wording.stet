// Compares texts by how they read.
import unicode

// Texts that read the same have the same key. It ignores capitals, the kind and number of spaces
// between words, and characters that don't show.
pub fn wording_key(text: Str) -> Text {
  visible = unicode.split_where(text, unicode.is_default_ignorable).join("")
  unicode.name_key(unicode.words(visible).join(" "))
}

expect wording_key(" Tray\u{a0} 1 2 is emp\u{ad}ty") == "tray 1 2 is empty"
