test "a labeled record number or date of birth is spotted" {
  expect names_a_patient(
    each(
      "MRN 4410298",
      "mrn#4410298",
      "MRN4410298",
      "Hospital number: K123456",
      "Medical record no. 88-12-40",
      "NHS number 943 476 5919",
      "Patient ID is 20931",
      "SSN 078-05-1120",
      "D.O.B. 3/4/50",
      "DOB: 3rd March 1950",
      "Ring the lab\nJ Smith, born on March 3, 1950",
      "Copy the MRN from the band, as in MRN 4410298",
    )
  )
}

test "instructions that only mention such things, and phone numbers, are let through" {
  expect not names_a_patient(
    each(
      "",
      "Write the MRN and date of birth on the form",
      "Check the MRN then ring 2222",
      "Check the MRN, and ring 2222",
      "Write down the DOB\n2222 is the number to ring",
      "Call the switchboard on 020 7946 0000",
      "Ring NHS 111",
      "Ring NHS Supply Chain on 01623 587173",
      "The newborn 4410 incubator",
      "Look up the hospital number on a 2026 label",
    )
  )
}

test "any text gets an answer" (text: Text) { _ = names_a_patient(text) }
