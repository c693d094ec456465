// Spots the likeliest way for a patient to get into the binder, which is a line that's pasted from
// a real form, such as "MRN 4410298" or "DOB: 3 March 1950". It can't recognize a name. A number by
// itself is let through, since workarounds are full of phone numbers.
//
// There are two tests. `names_a_patient` is part of the saved types, so if it were made stricter, a
// binder that was saved earlier might not load. `is_fit_to_save` is only asked of text as it's
// saved, so put anything stricter there.

const labels: [Str] = [
  "mrn", "medical record", "nhs", "chi", "ssn", "social security", "hospital number", "hospital no",
  "patient id", "patient number", "patient no", "dob", "d o b", "date of birth", "born", "born on",
]

const fillers: [Str] = ["number", "no", "is"]

const months: [Str] = [
  "jan", "feb", "mar", "apr", "may", "jun", "jul", "aug", "sep", "oct", "nov", "dec",
]

pub fn names_a_patient(text: Str) -> Bool {
  text.lines().any(line => {
    words = plain_words(line)
    labels.any(label => words.split_text(" {label} ").list()[1..].any(starts_with_identifier))
  })
}

// Returns the line's words in lower case, with a space on each side of every one. Letters and
// digits make separate words, so "MRN#4410298" and "MRN4410298" both give " mrn 4410298 ".
fn plain_words(line: Str) -> Text {
  var words = " ", was_digit = false
  for c in line.lower_ascii().chars {
    is_part_of_word = c is 'a'..='z' | '0'..='9'
    if (not is_part_of_word or c.is_digit() != was_digit) and not words.ends_with(" ") {
      words.add(" ")
    }

    if is_part_of_word { words.push_char(c) }
    was_digit = c.is_digit()
  }

  words + " "
}

// An identifier or a date has at least four digits, and may begin with a letter or a month.
fn starts_with_identifier(text: Str) -> Bool {
  words = text.split(' ').list().filter(word => not word.is_empty() and not fillers.has(word))
  first = words.first() else return false
  may_begin =
    first.size == 1 or digit_count(first) > 0 or months.any(month => first.starts_with(month))
  may_begin and words[..min(4, words.size)].sum(digit_count) >= 4
}

fn digit_count(word: Str) -> Int { word.bytes.count(byte => byte.is_digit()) }

// ## The stricter test

const spaced_labels: List<Text> = (
  labels + ["m r n", "birth date", "nhs number", "nhs no", "medical record number"]
).map(label => Text(label))

// A form may leave out the spaces, as in "PatientID".
const form_labels: List<Text> = spaced_labels + spaced_labels.map(label => label.replace(" ", ""))

const month_names: [Str] = [
  "january", "february", "march", "april", "may", "june", "july", "august", "september", "october",
  "november", "december",
]

const weekdays: [Str] = [
  "monday", "tuesday", "wednesday", "thursday", "friday", "saturday", "sunday",
]

// These come from "the 3rd of March", and from a form's "(DD/MM/YYYY)".
const date_fillers: [Str] = ["the", "of", "st", "nd", "rd", "th", "dd", "mm", "yy", "yyyy"]

// This also spots a number that has letters in it, as in "MRN: AB123456", a label that's repeated,
// as in "MRN: MRN4410298", a date in words, and a value that's on the line below its label.
pub fn is_fit_to_save(text: Str) -> Bool {
  claim if result { not names_a_patient(text) }

  not names_a_patient(text) and not has_labeled_value(text)
}

fn has_labeled_value(text: Str) -> Bool {
  joined = with_values_joined(text)
  both_ways = "{joined}\n{without_prefixes(joined)}"
  for line in both_ways.lines() {
    if digit_count(line) == 0 { continue }
    words = plain_words(line)
    for label in form_labels {
      after_label = split_at(words, label)[1..]
      if after_label.any(it => starts_with_identifier(it) or starts_with_date(it)) { return true }
    }
  }

  false
}

// Each space is doubled, so that two labels in a row both have one on each side.
fn split_at(plain: Str, label: Str) -> List<Text> {
  if not plain.contains(label) { return [Text(plain)] }
  plain.replace(" ", "  ").split_text(" {label.replace(" ", "  ")} ").list().map(it => Text(it))
}

// A date has three parts. The last is a number, and so is at least one of the others.
fn starts_with_date(plain: Str) -> Bool {
  [first, second, last, ..] =
    plain.words().list().filter(word => not is_filler(word)) else return false

  digit_count(last) >= 2
    and digit_count(first) + digit_count(second) > 0
    and [first, second].all(word => digit_count(word) > 0 or is_one_of(month_names, word))
}

fn is_filler(word: Str) -> Bool {
  fillers.has(word) or date_fillers.has(word) or is_one_of(weekdays, word)
}

// A name may be cut short, as in "sep" or "sept".
fn is_one_of(names: [Str], word: Str) -> Bool {
  word.size >= 3 and names.any(name => name.starts_with(word))
}

// A table that's pasted has each value below its label, so this puts them on one line.
fn with_values_joined(text: Str) -> Text {
  lines = text.lines().filter(line => not line.is_blank())
  var joined = ""
  for at, line in lines {
    is_value = at > 0 and begins_with_value(line) and is_field_label(lines[at - 1])
    joined.add(if is_value { " {line}" } else { "\n{line}" })
  }

  joined
}

fn begins_with_value(line: Str) -> Bool {
  line.words().list().first() is some(word)
    and (digit_count(word) > 0 or starts_with_date(plain_words(line)))
}

// Whether the line is just a label, or ends in a label and a colon. A step that only happens to end
// in one, such as "Write down the DOB", is neither.
fn is_field_label(line: Str) -> Bool {
  words = plain_words(line)
  form_labels.any(label => {
    split_at(words, label) is [before, .., after]
      and after.words().all(is_filler)
      and (before.is_blank() or line.trim().ends_with(":"))
  })
}

const longest_prefix = 4

// Drops each short run of letters that's joined to a number, so "AB123456" becomes "123456", and
// "AB-123456" becomes "-123456". A run that stands apart stays, since it may be a word, as in "on
// 2222".
fn without_prefixes(text: Str) -> Text {
  var kept = "", letters = "", joiner = ""
  for c in text.lower_ascii().chars {
    if c is 'a'..='z' and joiner.is_empty() {
      letters.push_char(c)
    } else if c is '-' | '/' and joiner.is_empty() {
      joiner.push_char(c)
    } else {
      if not c.is_digit() or letters.size > longest_prefix { kept.add(letters) }
      kept.add(joiner)
      (letters, joiner) = ("", "")
      if c is 'a'..='z' { letters.push_char(c) } else { kept.push_char(c) }
    }
  }

  kept + letters + joiner
}
