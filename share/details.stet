// What people type in. A form shows the message that follows each `where`.
import fields
import text_search
import time
import unicode

// This only knows ASCII's line breaks. src/mail_line.stet keeps the others out of mailed notes.
pub fn is_one_line(text: Str) -> Bool {
  not text.is_blank() and text.bytes.all(byte => byte >= ' ')
}

pub type Title = Text
  where is_one_line(it) and it.char_count() <= 100, "Enter a title of up to 100 characters."

pub type GroupName = Text
  where is_one_line(it) and it.char_count() <= 100, "Enter a name of up to 100 characters."

pub type Notes = Text where it.char_count() <= 1_000, "Keep this to 1,000 characters."

// `closes_on` tells collectors what's planned. Only an organizer's press closes a round.
pub data RoundDetails { title: Title, closes_on: time.Date? = none, notes: Notes = "" }

pub table Genre | label: Str {
  strategy      | "Strategy"
  family        | "Family"
  party         | "Party"
  cooperative   | "Cooperative"
  two_player    | "Two-player"
  adventure     | "Adventure"
}

pub table Condition | label: Str {
  sealed            | "Sealed"
  like_new          | "Like new"
  good              | "Good"
  worn              | "Worn"
  incomplete        | "Missing pieces"
}

pub data GameDetails {
  title: Title,
  genre: Genre = :strategy,
  condition: Condition = :good,
  notes: Notes = "",
}

pub GameDetails is fields.Fields

// This is src/sameness.stet's key without the rare capitals, whose tables would slow the page.
pub fn rough_key(text: Str) -> Text { unicode.words(text_search.fold(text)).join(" ") }
