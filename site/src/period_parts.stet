// What a period's row and its own screen both show.
import locale
import time
import widgets/relative_time { RelativeTime }
import ../../share/plan { Plan }
import ../../share/standing { Standing }
import ../../src/periods { Listing, SeasonTerms }
import ./wording { ordinal }

pub fn is_confirmed(listing: Listing) -> Bool { listing.stage is :confirmed | :under_way | :over }

// A request that's set aside has no position.
pub fn has_asked(listing: Listing) -> Bool {
  listing.overview.mine is not none or listing.overview.choice is not none
}

// This is none if the reader has neither asked nor taken a spare place.
pub fn my_standing(listing: Listing) -> Standing? {
  if listing.overview.mine is some(mine) { return :ranked(mine.status) }
  if listing.overview.my_spare is some(spare) { return :spare(spare.status) }
  if has_asked(listing) { :set_aside } else { none }
}

// An empty place is only spare from the confirmation until the period begins.
pub fn spare_count(listing: Listing) -> Size? {
  if listing.stage is :confirmed { listing.overview.spare_count } else { none }
}

pub fn limit_sentence(season: SeasonTerms) -> Text {
  "Confirming them grants each person at most {season.limit}."
}

pub fn date_range(plan: Plan) -> Text {
  if plan.first_day == plan.last_day { return short_date(plan.first_day) }
  "{short_date(plan.first_day)} – {short_date(plan.last_day)}"
}

pub fn offer_deadline(listing: Listing) -> Text {
  "the end of {short_date(listing.plan.last_day)} ({listing.zone_name})"
}

fn short_date(day: time.Date) -> Text {
  "{locale.date(day, :short_weekday)} {locale.date(day, :month_and_day)}"
}

// A leaf from a tear-off calendar, in a color for its quarter of the year.
pub view DateLeaf(day: time.Date) {
  <div class="leaf quarter-{(day.month + 2) / 3}" aria-hidden="true">
    <span>{locale.date(day, :short_month)}</span>
    <b>"{day.day}"</b>
  </div>
}

pub view SeasonLink(listing: Listing) {
  if listing.season is some(season) {
    <a class="season-link" href="/seasons/{season.id}">
      if listing.overview.choice is some(choice) {
        "Your {ordinal(choice.number)} choice in {season.name}"
      } else {
        "Part of {season.name}"
      }
    </a>
  }
}

pub view StageBadge(listing: Listing) {
  match listing.stage {
    :open => <span class="badge primary stage">
      <span>"Closes " <RelativeTime at={listing.closes}/></span>
    </span>
    :closed => <span class="badge warning stage">"To be confirmed"</span>
    :overdue => <span class="badge danger stage">"Not confirmed in time"</span>
    :confirmed => <span class="badge stage">"Confirmed"</span>
    :under_way => <span class="badge stage">"Under way"</span>
    :over => <span class="badge stage">"Over"</span>
  }
}
