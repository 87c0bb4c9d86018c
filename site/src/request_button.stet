// The button by which someone asks for a period, withdraws, accepts it, takes it or gives it up.
import calls
import widgets/dialog
import ../../src/periods { Listing }
import ../../src/requests
import ./period_parts { has_asked, is_confirmed }
import ./place_buttons { AcceptButton, GiveUpButton, TakeSpareButton }

pub view RequestButton(listing: Listing) {
  live decision = calls.deciding_on(listing.plan)

  fn withdraw() {
    detail = if listing.stage is :open {
      "It won't count as a refusal. You can ask again until requests close, but ties go to whoever asked first."
    } else {
      "It won't count as a refusal. Requests have closed, so you can't ask again."
    }

    if await dialog.confirm(
      "Withdraw from {listing.title}?",
      detail,
      accept: "Withdraw my request",
      decline: "Keep it",
    ) {
      await Server.requests.withdraw(listing.id)
    }
  }

  if listing.overview.mine is some(mine) and is_confirmed(listing) {
    <div class="row answers">
      if mine.status is :offered and listing.stage is not :over {
        <AcceptButton listing={listing}/>
      }
      <GiveUpButton listing={listing} person_id={mine.person_id} standing={:ranked(mine.status)}/>
    </div>
  } else if listing.overview.my_spare is some(spare) {
    <GiveUpButton listing={listing} person_id={spare.person_id} standing={:spare(spare.status)}/>
  } else if is_confirmed(listing) {
    <TakeSpareButton listing={listing}/>
  } else if has_asked(listing) and listing.stage is :open | :closed {
    <button class="small" aria-label="Withdraw from {listing.title}" on.click={await withdraw()}>
      "Withdraw"
    </button>
  } else if listing.stage is :open {
    <button
      class="primary small"
      aria-label="Ask for {listing.title}"
      on.click={await Server.requests.ask(listing.id, @decision.seen)}
    >
      "Ask for it"
    </button>
  }
}
