// The next twelve months at a glance, with each period colored by where the reader stands.
import locale
import time
import ../../src/periods { Listing }
import ./period_parts { has_asked, is_confirmed }

pub view YearStrip(listings: List<Listing>) {
  var today = locale.local_date(Clock.now()) else time.date(Clock.now())

  <div class="year">
    <ol aria-label="The next twelve months">
      for offset in 0..12 {
        month = @today.plus_months(offset) else continue
        <li>
          <small class="muted">{locale.date(month, :short_month)}</small>
          for listing in listings if listing.plan.first_day.year_month() == month.year_month() {
            <a class="pin pin-{pin_kind(listing)}" href="/periods/{listing.id}">
              {listing.holiday}
            </a>
          }
        </li>
      }
    </ol>
    <small class="row muted" aria-hidden="true">
      <span><i class="pin pin-mine"></i>"Yours"</span>
      <span><i class="pin pin-asked"></i>"Asked for or waiting"</span>
    </small>
  </div>
}

fn pin_kind(listing: Listing) -> Literal {
  if has_asked(listing) and not is_confirmed(listing) { return "asked" }
  if listing.overview.my_spare?.status == :granted { return "mine" }
  mine = listing.overview.mine else return "other"
  if mine.status.is_away() { return "mine" }
  if mine.status is :offered and listing.stage is not :over { return "asked" }
  if mine.status is :waiting and listing.stage is :confirmed { "asked" } else { "other" }
}
