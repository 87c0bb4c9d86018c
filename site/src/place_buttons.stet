// The buttons that move a confirmed list's places.
import calls
import widgets/dialog
import ../../share/status { Status }
import ../../src/periods { Listing }
import ../../src/places
import ./period_parts { spare_places }

const as_an_offer = "and is only an offer in the last 48 hours"

// `name` is given when a supervisor is acting for someone.
pub view GiveUpButton(
  listing: Listing,
  person_id: Text,
  status: Status,
  name: Text? = none,
  is_spare: Bool = false,
) {
  live decision = calls.deciding_on(status)
  live verb = match status {
    :offered => "Give up offer"
    :waiting => "Stop waiting"
    else => "Give back"
  }

  live whose = if name is some(theirs) { "{theirs}'s" } else { "your" }
  live label = if name is some(theirs) {
    "{@verb} for {theirs}"
  } else {
    "{@verb}: {listing.title}"
  }

  fn give_up() {
    is_own = listing.overview.mine?.person_id == person_id
      or listing.overview.my_spare?.person_id == person_id
    warning = if is_own {
      "This can't be undone."
    } else {
      "They'll be told that you did this, and it can't be undone."
    }

    cost = if is_own or is_spare { "" } else { " It counts as a refusal." }
    next: Text = if is_spare {
      "It will be spare again, for someone else to take."
    } else {
      "It goes to the next person waiting, if there is one, {as_an_offer}."
    }

    is_sure = if status.is_away() {
      await dialog.confirm(
        "Give back {@whose} place for {listing.title}?",
        "{next}{cost} {warning}",
        accept: "Give it back",
        decline: "Keep it",
        is_destructive: true,
      )
    } else if status is :offered {
      await dialog.confirm(
        "Give up {@whose} offer for {listing.title}?",
        "It's offered to the next person waiting, if there is one, and still counts as a refusal. {warning}",
        accept: "Give it up",
        decline: "Keep it",
        is_destructive: true,
      )
    } else {
      await dialog.confirm(
        "Give up {@whose} turn on the waiting list for {listing.title}?",
        "It still counts as a refusal. {warning}",
        accept: "Give it up",
        decline: "Keep waiting",
        is_destructive: true,
      )
    }

    if is_sure {
      await Server.places.give_up(listing.id, person_id, @decision.seen)
    }
  }

  if listing.stage is :confirmed and not status.is_given_up() {
    <button class="small" aria-label={@label} on.click={await give_up()}>{@verb}</button>
  }
}

pub view AcceptButton(listing: Listing) {
  fn accept() {
    detail = "You'll be shown as away, and it clears your refusals of {listing.holiday}. It can only be given back before the first day."
    if await dialog.confirm(
      "Accept the place for {listing.title}?",
      detail,
      accept: "Accept it",
      decline: "Not now",
    ) {
      await Server.places.accept(listing.id)
    }
  }

  <button class="primary small" aria-label="Accept: {listing.title}" on.click={await accept()}>
    "Accept"
  </button>
}

pub view TakeSpareButton(listing: Listing) {
  action take_spare() {
    skip if running

    detail = "You'll be shown as away. It counts as a holiday granted, and clears your refusals of {listing.holiday}. It can only be given back before the first day."
    if await dialog.confirm(
      "Take a spare place for {listing.title}?",
      detail,
      accept: "Take it",
      decline: "Not now",
    ) {
      await Server.places.take_spare(listing.id)
    }
  }

  // The question would close with its button, and not tell them that the last place has gone.
  if spare_places(listing) is some(count) and (count > 0 or take_spare.running) {
    <button
      class="primary small"
      aria-label="Take a place: {listing.title}"
      on.click={take_spare()}
    >
      "Take a place"
    </button>
  }
}

pub view AddPlaceButton(listing: Listing) {
  live decision = calls.deciding_on(listing.overview.places)

  fn add_place() {
    detail = "It goes to the next person waiting, {as_an_offer}. It can't be taken away again."
    if await dialog.confirm("Add a place to {listing.title}?", detail, accept: "Add it") {
      await Server.places.add_one(listing.id, @decision.seen)
    }
  }

  if listing.stage is :confirmed and not listing.overview.waiting.is_empty() {
    <button on.click={await add_place()}>"Add a place"</button>
  }
}
