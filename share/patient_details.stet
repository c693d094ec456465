// Spots the likeliest way for a patient to get into the binder, which is a line that's pasted from
// a real form, such as "MRN 4410298" or "DOB: 3 March 1950". It can't recognize a name. A number by
// itself is let through, since workarounds are full of phone numbers.
//
// Saved text has to pass this too, so making it stricter is a change to the saved types.

const labels: [Str] = [
  "mrn", "medical record", "nhs", "chi", "ssn", "social security", "hospital number", "hospital no",
  "patient id", "patient number", "patient no", "dob", "d o b", "date of birth", "born", "born on",
]

const fillers: [Str] = ["number", "no", "is"]

const months: [Str] = [
  "jan", "feb", "mar", "apr", "may", "jun", "jul", "aug", "sep", "oct", "nov", "dec",
]

pub fn names_a_patient(text: Str) -> Bool {
  text.lines().any(line => {
    words = plain_words(line)
    labels.any(label => words.split_text(" {label} ").list()[1..].any(starts_with_identifier))
  })
}

// Returns the line's words in lower case, with a space on each side of every one. Letters and
// digits make separate words, so "MRN#4410298" and "MRN4410298" both give " mrn 4410298 ".
fn plain_words(line: Str) -> Text {
  var words = " ", was_digit = false
  for c in line.lower_ascii().chars {
    is_part_of_word = c is 'a'..='z' | '0'..='9'
    if (not is_part_of_word or c.is_digit() != was_digit) and not words.ends_with(" ") {
      words.add(" ")
    }

    if is_part_of_word { words.push_char(c) }
    was_digit = c.is_digit()
  }

  words + " "
}

// An identifier or a date has at least four digits, and may begin with a letter or a month.
fn starts_with_identifier(text: Str) -> Bool {
  words = text.split(' ').list().filter(word => not word.is_empty() and not fillers.has(word))
  first = words.first() else return false
  may_begin =
    first.size == 1 or digit_count(first) > 0 or months.any(month => first.starts_with(month))
  may_begin and words[..min(4, words.size)].sum(digit_count) >= 4
}

fn digit_count(word: Str) -> Int { word.bytes.count(byte => byte.is_digit()) }
