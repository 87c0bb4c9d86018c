// The words that several screens use for the same thing.
import locale
import ../../share/status { Status }

pub table status_label(status: Status) -> Str {
  :granted    => "Granted"
  :promoted   => "Granted later"
  :offered    => "Offered, not accepted"
  :waiting    => "Refused"
  :stood_down => "Refused, stood down"
  :returned   => "Gave it back"
  :taken_back => "Refused, place taken back"
  :struck_off => "Refused, taken off the list"
}

pub fn spare_label(status: Status) -> Str {
  match status {
    :granted => "Took a spare place"
    :returned => "Gave back a spare place"
    else => "Spare place taken back"
  }
}

// This is in place of the label, for a result that someone else brought about.
pub fn taken_label(status: Status, taker: Str, is_spare: Bool) -> Text {
  match status {
    _ if is_spare => "Spare place given back by {taker}"
    :returned => "Given back by {taker}"
    :taken_back => "Refused, given back by {taker}"
    else => "Refused, taken off by {taker}"
  }
}

pub table status_tone(status: Status) -> Literal {
  :granted or :promoted => "success"
  :offered              => "primary"
  :waiting or :stood_down or :taken_back or :struck_off => "warning"
  :returned             => "muted"
}

pub fn year_list(years: [Int]) -> Text { locale.list(years.map(year => "{year}")) }

pub fn ordinal(number: Int) -> Text {
  if number % 100 is 11..=13 { return "{number}th" }
  match number % 10 {
    1 => "{number}st"
    2 => "{number}nd"
    3 => "{number}rd"
    else => "{number}th"
  }
}

expect [1, 2, 3, 4, 11, 13, 22, 112].map(ordinal).join(" ")
  == "1st 2nd 3rd 4th 11th 13th 22nd 112th"
