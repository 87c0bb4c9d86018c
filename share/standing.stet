// What came of someone's request or spare place, and what that counts as.
import ./status { Status }

// A place that nobody was waiting for, and that someone took without being ranked. Its status says
// whether they have it, gave it back, or had it given back by someone else.
pub data SparePlace { person_id: Text, status: Status }
  where status is :granted | :returned | :taken_back

pub fn SparePlace.is_held(self) -> Bool { @status is :granted }
pub fn SparePlace.standing(self) -> Standing { :spare(@status) }

pub type Standing = ranked(Status) | spare(Status) | set_aside

// A spare place wasn't asked for, so losing it is no refusal, whoever gives it back. Like a request
// that's set aside, it's then neither granted nor refused.
pub fn Standing.counts_as(self) -> Status {
  match self {
    :ranked(status) => status
    :spare(:granted) => :granted
    :spare(_) | :set_aside => :returned
  }
}
