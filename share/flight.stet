// What an agent says about a flight. Other agencies never see any of it.

pub type Registration = Text
  where 2 <= it.trim().size <= 10
      and it.trim().bytes.all(c => c is 'A'..='Z' | 'a'..='z' | '0'..='9' | '-'),
    "Enter a registration, such as SX-ABC."

pub type Model = Text
  where not it.is_blank() and it.char_count() <= 60, "Enter a type of up to 60 characters."

pub type Airport = Text where it.char_count() <= 60, "Keep the airport to 60 characters."
pub type Note = Text where it.char_count() <= 500, "Keep the note to 500 characters."

// `waits_at` is where the aircraft goes between two short stops.
pub data Flight {
  registration: Registration,
  model: Model,
  waits_at: Airport = "",
  note: Note = "",
}

// Registrations are written both with and without their hyphen.
pub fn aircraft_key(registration: Str) -> Text {
  registration.trim().upper_ascii().replace("-", "")
}
