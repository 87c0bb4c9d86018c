// One period.
import avatar { Avatar }
import icons { Icon }
import locale
import ../../src/account
import ../../src/activity { Happening }
import ../../src/periods { Listing }
import ./layout { Shell }
import ./period_forms { PeriodButtons }
import ./period_parts { DateLeaf, SeasonLink, StageBadge, date_range, is_confirmed }
import ./position { PositionCard }
import ./whole_list { WholeList }

view PeriodScreen(id: Text) at "/periods/{id}" in Shell {
  live me = await Server.account.me()
  live listing = await Server.periods.one(id)
  live happenings = await Server.activity.list(id)

  <title>"{@listing.title} · Whose Turn"</title>
  <header>
    <div class="titled">
      <DateLeaf day={@listing.plan.first_day}/>
      <hgroup>
        <h1>{@listing.title}</h1>
        <p class="row">
          {date_range(@listing.plan)} <StageBadge listing={@listing}/>
          <SeasonLink listing={@listing}/>
        </p>
      </hgroup>
    </div>
    if @me.is_supervisor and not is_confirmed(@listing) { <PeriodButtons listing={@listing}/> }
  </header>
  if not @listing.plan.note.is_blank() {
    <p class="alert note"><Icon name={icons.info}/><span>{@listing.plan.note}</span></p>
  }
  if @me.is_supervisor { <WholeList listing={@listing}/> }
  <div class="columns">
    <PositionCard listing={@listing}/><Facts listing={@listing}/>
  </div>
  if not @happenings.is_empty() { <Activity happenings={@happenings}/> }
}

view Activity(happenings: List<Happening>) {
  <section>
    <h2>"What has happened"</h2>
    <ul class="list activity">
      for i, happening in happenings key i {
        <li>
          <p>{happening.text}</p><small class="muted">{locale.date_time(happening.at)}</small>
        </li>
      }
    </ul>
  </section>
}

view Facts(listing: Listing) {
  <aside class="card stack facts">
    if not listing.overview.away.is_empty() {
      <div>
        <h3>"Away"</h3>
        <p class="row away">
          for i, name in listing.overview.away key i {
            <span class="person"><Avatar name={name}/><span class="name">{name}</span></span>
          }
        </p>
      </div>
    }
    <div>
      <h3>
        if listing.stage is :open { "Requests close" } else { "Requests closed" }
      </h3>
      <p class="closing">{locale.date_time(listing.closes)}</p>
    </div>
    <div>
      <h3>"Who goes first"</h3>
      <ol>
        <li>"Most refusals of {listing.holiday} since last getting it"</li>
        <li>
          "Fewest holidays granted in {listing.plan.first_day.year}"
          if listing.season is some(season) { ", plus higher choices granted in {season.name}" }
        </li>
        <li>"Whoever asked first"</li>
      </ol>
    </div>
  </aside>
}
