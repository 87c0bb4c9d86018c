// Where someone stands on a confirmed list.
pub type Status =
  | granted     // They got a place when the list was confirmed.
  | promoted    // They were waiting, and a place reached them.
  | waiting     // They were refused, and would take a place that came free.
  | stood_down  // They were refused, and no longer want a place.
  | returned    // They were granted a place, and gave it back.
  | offered     // They were waiting, and a place came at short notice. They haven't accepted it.
  | taken_back  // They had a place, and someone else gave it back.
  | struck_off  // They were waiting or had an offer, and someone else gave that up.

pub fn Status.is_away(self) -> Bool { self is :granted | :promoted }
pub fn Status.holds_place(self) -> Bool { self is :granted | :promoted | :offered }

pub fn Status.is_given_up(self) -> Bool {
  self is :stood_down | :returned | :taken_back | :struck_off
}

pub fn Status.is_refusal(self) -> Bool {
  self is :waiting | :stood_down | :offered | :taken_back | :struck_off
}

// What becomes of someone whose place, offer or turn on the waiting list is given up, by them or by
// someone else. It's none if they have none of those. A place that came late may be no use, so
// giving it back restores the refusal.
pub table Status.after_giving_up(self, is_own: Bool) -> Status? {
  :granted                          | true  => :returned
  :promoted or :offered or :waiting | true  => :stood_down
  :granted or :promoted             | false => :taken_back
  :offered or :waiting              | false => :struck_off
  :stood_down or :returned          | _     => none
  :taken_back or :struck_off        | _     => none
}

// Giving up leaves someone with no place and no turn. It's a refusal unless they were granted the
// place and gave it back themselves.
claim every status: Status {
  every is_own: Bool {
    if status.after_giving_up(is_own) is some(after) {
      after.is_refusal() == (status is not :granted or not is_own)
        and not after.holds_place()
        and after is not :waiting
    }
  }
}

// Tells someone that `taker` gave up their place or their turn. In a book from an earlier release,
// that left them `returned` or `stood_down`.
pub fn Status.taken_message(self, taker: Str) -> Text {
  if self is :taken_back | :returned {
    "{taker} gave back your place"
  } else {
    "{taker} took you off the list"
  }
}
