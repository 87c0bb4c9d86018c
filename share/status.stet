// Where someone stands on a confirmed list.
pub type Status =
  | granted     // They got a place when the list was confirmed.
  | promoted    // They were waiting, and a place reached them.
  | waiting     // They were refused, and would take a place that came free.
  | stood_down  // They were refused, and no longer want a place.
  | returned    // They were granted a place, and gave it back.
  | offered     // They were waiting, and a place came at short notice. They haven't accepted it.

pub fn Status.is_away(self) -> Bool { self is :granted | :promoted }
pub fn Status.holds_place(self) -> Bool { self is :granted | :promoted | :offered }
pub fn Status.is_refusal(self) -> Bool { self is :waiting | :stood_down | :offered }

// What becomes of someone who gives up their place, their offer or their turn on the waiting list.
// It's none if they have none of those. A place that came late may be no use, so giving it back
// restores the refusal.
pub table Status.after_giving_up(self) -> Status? {
  :granted                          => :returned
  :promoted or :offered or :waiting => :stood_down
  :stood_down or :returned          => none
}

// Giving up leaves someone with no place and no turn, and with a refusal only if they were refused.
claim every status: Status {
  if status.after_giving_up() is some(after) {
    after.is_refusal() == (status is not :granted)
      and not after.holds_place()
      and after is not :waiting
  }
}
