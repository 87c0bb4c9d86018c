// The words that several screens use for the same thing.
import locale
import ../../share/status { Status }

pub table status_label(status: Status) -> Str {
  :granted    => "Granted"
  :promoted   => "Granted later"
  :waiting    => "Refused"
  :stood_down => "Refused, stood down"
  :returned   => "Gave it back"
}

pub table status_tone(status: Status) -> Literal {
  :granted or :promoted   => "success"
  :waiting or :stood_down => "warning"
  :returned               => "muted"
}

pub fn year_list(years: [Int]) -> Text { locale.list(years.map(year => "{year}")) }
