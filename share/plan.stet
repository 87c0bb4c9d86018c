// What a supervisor says about a period. A form shows the message that follows each `where`.
import time

pub type HolidayName = Text
  where not it.is_blank() and it.char_count() <= 60, "Name the holiday, in up to 60 characters."

pub type Places = Int where 1 <= it <= 9_999, "Enter a number from 1 to 9,999."
pub type Note = Text where it.char_count() <= 500, "Keep the note to 500 characters."

pub data Plan {
  first_day: time.Date,
  last_day: time.Date,
  places: Places,
  closing_day: time.Date,
  closing_time: time.TimeOfDay,
  note: Note = "",
}

pub type SeasonName = Text
  where not it.is_blank() and it.char_count() <= 60, "Name the season, in up to 60 characters."

// The most that confirming a season grants one person.
pub type Limit = Int where it >= 1, "Enter a whole number, at least 1."
