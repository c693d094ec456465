// When two names count as the same.
import unicode

// Names have one key if they differ only in case, in their spaces or in what can't be seen.
pub fn key_of(name: Str) -> Text {
  var visible = ""
  for letter in name.chars {
    if not unicode.is_default_ignorable(letter) { visible.push_char(letter) }
  }

  unicode.name_key(unicode.words(visible).join(" "))
}

expect key_of(" Desk\u{a0}\u{200b} PHONES\u{2060}") == "desk phones"
expect key_of("Desk\u{200b}phones") == "deskphones"
