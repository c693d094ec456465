// The kinds of text that people write in the binder. A form shows the message after each `where`.
import ./patient_details { names_a_patient }

// Every other kind is one of these, so no call can save text that skips the test.
pub type Impersonal = Text
  where not names_a_patient(it),
    "This looks like a patient's number or date of birth. The binder mustn't hold patient information. If it's a phone number, reword it, as in “Call the switchboard on 2222”."

// The server says the same of text that only `is_fit_to_save` spots.
pub const patient_warning = "This looks like a patient's number or date of birth. The binder mustn't hold patient information. If it's a phone number, reword it, as in “Call the switchboard on 2222”."

pub type Name = Impersonal
  where not it.is_blank() and it.char_count() <= 60, "Enter a name of up to 60 characters."

pub type Note = Impersonal where it.char_count() <= 300, "Keep this to 300 characters."

pub type Title = Impersonal
  where not it.is_blank() and it.char_count() <= 120, "Enter a few words, in up to 120 characters."

pub type Steps = Impersonal where it.char_count() <= 2_000, "Keep the steps to 2,000 characters."
