// The kinds of text that people write in the binder. A form shows the message after each `where`.

pub type Name = Text
  where not it.is_blank() and it.char_count() <= 60, "Enter a name of up to 60 characters."

pub type Note = Text where it.char_count() <= 300, "Keep this to 300 characters."

pub type Title = Text
  where not it.is_blank() and it.char_count() <= 120, "Enter a few words, in up to 120 characters."

pub type Steps = Text where it.char_count() <= 2_000, "Keep the steps to 2,000 characters."
