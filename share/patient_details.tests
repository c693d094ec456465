test "a labeled record number or date of birth is spotted" {
  expect names_a_patient(
    each(
      "MRN 4410298",
      "mrn#4410298",
      "MRN4410298",
      "Hospital number: K123456",
      "Medical record no. 88-12-40",
      "NHS number 943 476 5919",
      "Patient ID is 20931",
      "SSN 078-05-1120",
      "D.O.B. 3/4/50",
      "DOB: 3rd March 1950",
      "Ring the lab\nJ Smith, born on March 3, 1950",
      "Copy the MRN from the band, as in MRN 4410298",
    )
  )
}

test "instructions that only mention such things, and phone numbers, are let through" {
  expect is_fit_to_save(
    each(
      "",
      "Write the MRN and date of birth on the form",
      "Check the MRN then ring 2222",
      "Check the MRN, and ring 2222",
      "Write down the DOB\n2222 is the number to ring",
      "Call the switchboard on 020 7946 0000",
      "Ring NHS 111",
      "Ring NHS Supply Chain on 01623 587173",
      "The newborn 4410 incubator",
      "Look up the hospital number on a 2026 label",
      "Check the MRN on 2026 forms",
      "Follow the NHS COVID-19 2026 plan",
      "Use form AB123456",
      "Write these on the form:\nName\nDOB\nMRN\nA porter on 2222 will collect it",
      "Ring NHS 111:\n2 is the option to press",
      "Ask for the DOB. The 2026 form has a box for it",
      "Patient IDs changed on 3 March 2026",
    )
  )
}

test "a number with letters or a repeated label isn't saved, but one that was still loads" {
  text = each(
    "MRN: AB123456",
    "Hospital number RX1234567",
    "Patient ID ab-123456",
    "MRN: MRN4410298",
    "patient ID patient ID 1000",
    "MRN-RXH/1234567",
    "Ring the lab\nHospital no. AB12CD34",
  )

  expect not is_fit_to_save(text) and not names_a_patient(text)
}

test "a date of birth in words, or details that are pasted from a form, aren't saved" {
  expect not is_fit_to_save(
    each(
      "DOB: 3 Mar 50",
      "J Smith, born on the 3rd of March 1950",
      "Date of Birth (DD/MM/YYYY): 03/03/1950",
      "Name\nJ Smith\nMRN\n4410298",
      "PatientID: 4410298",
      "M.R.N. 4410298",
      "MRN MRN:\n4410298",
    )
  )
}

// These two lists are the limits of the test. README.md quotes from them, so keep it in step.
test "a name, or a number that doesn't directly follow a known label, isn't spotted" {
  expect is_fit_to_save(
    each("Jane Smith in bed 4", "4410298", "MRN was 4410298", "MRN AB 123456", "URN 4410298")
  )
}

test "a phone number that directly follows a label is refused, until it's reworded" {
  (refused, reworded) = each(
    ("Call the main hospital number 020 7946 0000", "Call the switchboard on 020 7946 0000"),
    ("Ring NHS 111 or 999", "Ring 999 or NHS 111"),
    ("Note the MRN, a porter on 2222 will come", "Note the MRN, then ring a porter on 2222"),
  )

  expect not is_fit_to_save(refused) and is_fit_to_save(reworded)
}

type Letters = Int where 0 <= it <= 4
type RecordNumber = Int where 1_000 <= it <= 9_999_999_999

// What a form puts between a label and its value.
const gaps: [Str] = [" ", ": ", "#", " - ", "\t", "\n", ":\r\n", ":\n\n  "]

test "a labeled number is spotted, whatever is around it" (
  before: Text,
  letters: Letters,
  number: RecordNumber,
  after: Text,
) {
  for label in ["MRN", "Hospital number", "NHS no.", "patient ID", "Medical Record Number", "CHI"] {
    for gap in gaps {
      // A label only goes with the next line if it starts its own, or has a colon.
      lead = if gap == "\n" { "\n" } else { " " }
      for spelling in [Text(label), label.replace(" ", "")] {
        expect not is_fit_to_save(
          "{before}{lead}{spelling}{gap}{"RXHq".first_bytes(letters)}{number} {after}"
        )
      }
    }
  }
}

type Day = Int where 1 <= it <= 31
type Month = Int where 1 <= it <= 12
type Year = Int where 1_900 <= it <= 2_099

fn ways_to_write(day: Day, month: Month, year: Year) -> List<Text> {
  all = "January February March April May June July August September October November December"
  name = all.words().list()[month - 1]
  (short, yy) = (name.first_bytes(3), (year % 100).zero_pad(2))
  nth = match day {
    1 | 21 | 31 => "{day}st"
    2 | 22 => "{day}nd"
    3 | 23 => "{day}rd"
    else => "{day}th"
  }

  [
    "{day}/{month}/{yy}",
    "{month}.{day}.{year}",
    "{year}-{month.zero_pad(2)}-{day.zero_pad(2)}",
    "{day} {short} {yy}",
    "{day}-{short.upper_ascii()}-{yy}",
    "{day}{short}{yy}",
    "{name} {day}, '{yy}",
    "{name} the {nth}, {year}",
    "the {nth} of {name} {year}",
    "Friday {nth} {name} {year}",
    "Tue, {day} {short} {year}",
  ]
}

test "a labeled date of birth is spotted, however it's written" (
  day: Day,
  month: Month,
  year: Year,
) {
  for label in ["DOB", "D.O.B.", "DateOfBirth", "Birth date", "Born on", "DOB (DD/MM/YYYY)"] {
    for gap in gaps {
      for date in ways_to_write(day, month, year) {
        expect not is_fit_to_save("J Smith\n{label}{gap}{date}, ward 4")
      }
    }
  }
}

test "any text gets an answer" (text: Text) { _ = is_fit_to_save(text) }
