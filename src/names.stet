// When two names count as the same.
import unicode

// Names have one key if they differ only in case, in their spaces or in what can't be seen.
pub fn key_of(name: Str) -> Text {
  var visible = ""
  for letter in name.chars {
    if not unicode.is_default_ignorable(letter) { visible.push_char(letter) }
  }

  unicode.name_key(unicode.words(visible).join(" "))
}

// Whether saving `name` in the row `id` would make a new twin. `namesakes` has the ids of the rows
// that have its key, and `saved_name` is none for a new row.
//
// An unchanged name is let through, since an earlier release may have saved it beside its twin.
// Refusing that would block every other change to either of them.
pub fn is_new_twin(id: Str, saved_name: Str?, name: Str, namesakes: [Text]) -> Bool {
  saved_name != name and namesakes.any(it => it != id)
}

expect key_of(" Desk\u{a0}\u{200b} PHONES\u{2060}") == "desk phones"
expect key_of("Desk\u{200b}phones") == "deskphones"

test is_new_twin {
  "new", none, "Fax", []                => false
  "new", none, "Fax", ["one"]           => true
  "one", "Fax", "FAX", ["one"]          => false
  "one", "Fax", "Fax", ["one", "other"] => false
  "one", "Fax", "FAX", ["one", "other"] => true
}
