// How a supervisor's lists and someone's record label a standing.
import ../../share/standing { Standing }

pub fn label(standing: Standing) -> Str {
  match standing {
    :ranked(:granted) => "Granted"
    :ranked(:promoted) => "Granted later"
    :ranked(:offered) => "Offered, not accepted"
    :ranked(:waiting) => "Refused"
    :ranked(:stood_down) => "Refused, stood down"
    :ranked(:returned) => "Gave it back"
    :ranked(:taken_back) => "Refused, place taken back"
    :ranked(:struck_off) => "Refused, taken off the list"
    :spare(:granted) => "Took a spare place"
    :spare(:returned) => "Gave back a spare place"
    :spare(_) => "Spare place taken back"
    :set_aside => "Set aside"
  }
}

// For a list that isn't confirmed yet.
pub fn proposed_label(standing: Standing) -> Str {
  match standing {
    :ranked(status) => if status.is_away() { "Would be granted" } else { "Would be refused" }
    :spare(_) => label(standing)
    :set_aside => "Would be set aside"
  }
}

// A record also says why a request was set aside, and names whoever else gave something up.
pub fn record_label(standing: Standing, taken_by: Text?) -> Text {
  match (standing, taken_by) {
    (:set_aside, _) => "Set aside for a higher choice"
    (_, none) => label(standing)
    (:spare(_), some(taker)) => "Spare place given back by {taker}"
    (:ranked(:returned), some(taker)) => "Given back by {taker}"
    (:ranked(:taken_back), some(taker)) => "Refused, given back by {taker}"
    (:ranked(_), some(taker)) => "Refused, taken off by {taker}"
  }
}

pub fn tone(standing: Standing) -> Literal {
  match standing.counts_as() {
    :granted | :promoted => "success"
    :offered => "primary"
    :waiting | :stood_down | :taken_back | :struck_off => "warning"
    :returned => "muted"
  }
}
