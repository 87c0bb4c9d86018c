// The first screen, which has every period, grouped by what happens to it next.
import icons { Icon }
import locale
import ../../src/account
import ../../src/periods { Listing, SeasonTerms }
import ./layout { Shell }
import ./period_forms { NewPeriodDialog }
import ./period_parts {
  DateLeaf, SeasonLink, StageBadge, date_range, has_asked, is_confirmed, limit_sentence,
}
import ./position { Verdict }
import ./queue { Queue }
import ./request_button { RequestButton }
import ./season_forms { NewSeasonDialog }
import ./year_strip { YearStrip }

view HomeScreen() at "/" in Shell {
  live me = await Server.account.me()
  live listings = await Server.periods.list()
  live offers = @listings.filter(awaits_answer)
  live decided =
    @listings.filter(it => it.stage is :confirmed | :under_way and not awaits_answer(it))
  live closed = @listings.filter(it => it.stage is :closed)
  live overdue = @listings.filter(it => it.stage is :overdue)
  live past = @listings.filter(it => it.stage is :over).reversed()
  live ungrouped = @listings.filter(it => it.stage is :open and it.season is none)
  var is_adding = false
  var is_grouping = false

  <title>"Holidays · Whose Turn"</title>
  <header>
    <hgroup>
      <h1>"Holidays"</h1>
      <p>"Ask for the ones you want. Miss one, and you move up the list for it next time."</p>
    </hgroup>
    if @me.is_supervisor {
      if @ungrouped.size > 1 {
        <button on.click={@is_grouping = true}>"Make a season"</button>
      }
      <button class="primary" on.click={@is_adding = true}>
        <Icon name={icons.plus}/>"List a holiday"
      </button>
    }
  </header>
  <Group title="For you to answer" listings={@offers}/>
  if @past.size == @listings.size {
    <div class="empty">
      <Icon name={icons.calendar_days}/>
      <h2>"No holidays are coming up"</h2>
      if @me.is_supervisor {
        <p>"List the dates that everyone wants, and invite your team from People."</p>
      } else {
        <p>"They'll be here as soon as your supervisor lists them."</p>
      }
    </div>
  } else {
    <YearStrip listings={@listings}/>
  }
  if @me.is_supervisor {
    <Group title="For you to cancel or move" listings={@overdue} is_to_review={true}/>
    <Group title="For you to confirm" listings={@closed} is_to_review={true}/>
  }
  <Seasons listings={@listings.filter(it => it.season is not none and not is_confirmed(it))}/>
  <Group title="Open for requests" listings={@listings.filter(it => it.stage is :open)}/>
  if not @me.is_supervisor {
    <Group title="With your supervisor" listings={@overdue + @closed}/>
  }
  <Group title="Decided" listings={@decided}/>
  if not @past.is_empty() {
    <details><summary>"Past holidays ({@past.size})"</summary><Rows listings={@past}/></details>
  }
  if @is_adding { <NewPeriodDialog on.close={@is_adding = false}/> }
  if @is_grouping {
    <NewSeasonDialog listings={@ungrouped} on.close={@is_grouping = false}/>
  }
}

fn awaits_answer(listing: Listing) -> Bool {
  listing.overview.mine?.status == :offered and listing.stage is not :over
}

view Seasons(listings: List<Listing>) {
  live seasons = Map.of(listings.filter_map(it => it.season), it => (it.id, it)).values()

  if not @seasons.is_empty() {
    <section>
      <h2>"Seasons"</h2>
      <div class="periods">
        for season in @seasons {
          <SeasonRow season={season} listings={listings.filter(it => it.season?.id == season.id)}/>
        }
      </div>
    </section>
  }
}

view SeasonRow(season: SeasonTerms, listings: List<Listing>) {
  <div class="card period season">
    <div>
      <h3><a href="/seasons/{season.id}">{season.name}</a></h3>
      <p class="muted dates">
        "{locale.list(listings.map(it => it.holiday))} are decided as one. {limit_sentence(season)}"
      </p>
    </div>
    if season.allows_reordering and listings.count(has_asked) > 1 {
      <a
        class="button small"
        href="/seasons/{season.id}"
        aria-label="Order your choices in {season.name}"
      >
        "Order your choices"
      </a>
    }
  </div>
}

view Group(title: Str, listings: List<Listing>, is_to_review: Bool = false) {
  if not listings.is_empty() {
    <section><h2>{title}</h2><Rows listings={listings} is_to_review={is_to_review}/></section>
  }
}

view Rows(listings: List<Listing>, is_to_review: Bool = false) {
  <div class="periods">
    for listing in listings {
      <PeriodRow listing={listing} is_to_review={is_to_review}/>
    }
  </div>
}

view PeriodRow(listing: Listing, is_to_review: Bool) {
  <div class="card period">
    <div class="titled">
      <DateLeaf day={listing.plan.first_day}/>
      <div>
        <h3><a href="/periods/{listing.id}">{listing.title}</a></h3>
        <p class="muted dates">{date_range(listing.plan)}</p>
        <SeasonLink listing={listing}/>
      </div>
    </div>
    <Queue listing={listing}/>
    <div class="standing"><Verdict listing={listing}/><StageBadge listing={listing}/></div>
    if is_to_review and listing.stage is :closed and listing.season is some(season) {
      <a class="button small" href="/seasons/{season.id}" aria-label="Review {listing.title}">
        "Review"
      </a>
    } else if is_to_review {
      <a class="button small" href="/periods/{listing.id}" aria-label="Review {listing.title}">
        "Review"
      </a>
    } else {
      <RequestButton listing={listing}/>
    }
  </div>
}
