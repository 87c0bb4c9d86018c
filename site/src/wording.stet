// The words that several screens use for the same thing.
import locale

pub fn year_list(years: [Int]) -> Text { locale.list(years.map(year => "{year}")) }

pub fn ordinal(number: Int) -> Text {
  if number % 100 is 11..=13 { return "{number}th" }
  match number % 10 {
    1 => "{number}st"
    2 => "{number}nd"
    3 => "{number}rd"
    else => "{number}th"
  }
}

expect [1, 2, 3, 4, 11, 13, 22, 112].map(ordinal).join(" ")
  == "1st 2nd 3rd 4th 11th 13th 22nd 112th"
