// The buttons that move a confirmed list's places.
import calls
import widgets/dialog
import ../../share/standing { Standing }
import ../../src/periods { Listing }
import ../../src/places
import ./period_parts { spare_count }

const as_an_offer = "and is only an offer in the last 48 hours"

// What someone can give up, and the words for doing so.
table Holding | button: Str     | verb: Str   | noun: Str                  | accept: Str    | decline: Str {
  place       | "Give back"     | "Give back" | "place"                    | "Give it back" | "Keep it"
  spare_place | "Give back"     | "Give back" | "place"                    | "Give it back" | "Keep it"
  offer       | "Give up offer" | "Give up"   | "offer"                    | "Give it up"   | "Keep it"
  turn        | "Stop waiting"  | "Give up"   | "turn on the waiting list" | "Give it up"   | "Keep waiting"
}

fn holding_of(standing: Standing) -> Holding? {
  match standing {
    :ranked(:granted | :promoted) => :place
    :spare(:granted) => :spare_place
    :ranked(:offered) => :offer
    :ranked(:waiting) => :turn
    else => none
  }
}

fn Holding.consequence(self, is_own: Bool) -> Text {
  passed_on = "It goes to the next person waiting, if there is one, {as_an_offer}."
  match self {
    :place => if is_own { passed_on } else { "{passed_on} It counts as a refusal." }
    :spare_place => "It will be spare again, for someone else to take."
    :offer =>
      "It's offered to the next person waiting, if there is one, and still counts as a refusal."
    :turn => "It still counts as a refusal."
  }
}

table warning(is_own: Bool) -> Str {
  true  => "This can't be undone."
  false => "They'll be told that you did this, and it can't be undone."
}

// `name` is given on a supervisor's list, which may have the supervisor on it too.
pub view GiveUpButton(listing: Listing, person_id: Text, standing: Standing, name: Text? = none) {
  live decision = calls.deciding_on(standing.counts_as())
  live whose = if name is some(theirs) { "{theirs}'s" } else { "your" }
  live is_own = listing.overview.mine?.person_id == person_id
    or listing.overview.my_spare?.person_id == person_id

  fn give_up(holding: Holding) {
    if await dialog.confirm(
      "{holding.verb} {@whose} {holding.noun} for {listing.title}?",
      "{holding.consequence(@is_own)} {warning(@is_own)}",
      accept: holding.accept,
      decline: holding.decline,
      is_destructive: true,
    ) {
      await Server.places.give_up(listing.id, person_id, @decision.seen)
    }
  }

  if listing.stage is :confirmed and holding_of(standing) is some(holding) {
    label = if name is some(theirs) {
      "{holding.button} for {theirs}"
    } else {
      "{holding.button}: {listing.title}"
    }

    <button class="small" aria-label={label} on.click={await give_up(holding)}>
      {holding.button}
    </button>
  }
}

pub view AcceptButton(listing: Listing) {
  fn accept() {
    detail = "You'll be shown as away, and it clears your refusals of {listing.holiday}. It can only be given back before the first day."
    if await dialog.confirm(
      "Accept the place for {listing.title}?",
      detail,
      accept: "Accept it",
      decline: "Not now",
    ) {
      await Server.places.accept(listing.id)
    }
  }

  <button class="primary small" aria-label="Accept: {listing.title}" on.click={await accept()}>
    "Accept"
  </button>
}

pub view TakeSpareButton(listing: Listing) {
  action take_spare() {
    skip if running

    detail = "You'll be shown as away. It counts as a holiday granted, and clears your refusals of {listing.holiday}. It can only be given back before the first day."
    if await dialog.confirm(
      "Take a spare place for {listing.title}?",
      detail,
      accept: "Take it",
      decline: "Not now",
    ) {
      await Server.places.take_spare(listing.id)
    }
  }

  // The question would close with its button, and not tell them that the last place has gone.
  if spare_count(listing) is some(count) and (count > 0 or take_spare.running) {
    <button
      class="primary small"
      aria-label="Take a place: {listing.title}"
      on.click={take_spare()}
    >
      "Take a place"
    </button>
  }
}

pub view AddPlaceButton(listing: Listing) {
  live decision = calls.deciding_on(listing.overview.places)

  fn add_place() {
    detail = "It goes to the next person waiting, {as_an_offer}. It can't be taken away again."
    if await dialog.confirm("Add a place to {listing.title}?", detail, accept: "Add it") {
      await Server.places.add_one(listing.id, @decision.seen)
    }
  }

  if listing.stage is :confirmed and not listing.overview.waiting.is_empty() {
    <button on.click={await add_place()}>"Add a place"</button>
  }
}
