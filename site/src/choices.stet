// Someone's own requests in a season, which they put in order.
import locale
import extra/sortable
import extra/sortable { Sortable }
import ../../src/periods { Listing, SeasonTerms }
import ../../src/requests
import ./period_parts { date_range }
import ./position { Verdict }
import ./request_button { RequestButton }

pub view Choices(season: SeasonTerms, listings: List<Listing>) {
  // A move shows at once, and goes back if it's refused.
  live pending_ids = Server.requests.reorder.pending_for(season.id)?.period_ids else []
  live chosen = listings
    .filter(it => it.overview.choice is not none)
    .sorted_by(
      it => (@pending_ids.find(it.id) else @pending_ids.size, it.overview.choice?.number else 0)
    )
  live others = listings.filter(it => it.overview.choice is none)
  live deadline = listings.map(it => it.closes).min()

  fn reorder(move: sortable.Move<Text>) {
    var ids = @chosen.map(it => it.id)
    move.apply(edit ids, id => id)
    Server.requests.reorder(season.id, ids)
  }

  <section>
    <hgroup>
      <h2>"Your choices"</h2>
      <p class="ordering">
        if @chosen.is_empty() {
          "You haven't asked for any of these."
        } else if not season.allows_reordering {
          "The one you want most is at the top. It's too late to change the order."
        } else if @deadline is some(closes) {
          "Put the one you want most at the top, by {locale.date_time(closes)}. Drag its handle, or tap that and then its new place. With a keyboard, press Space on the handle and use the arrow keys."
        }
      </p>
    </hgroup>
    if season.allows_reordering and @chosen.size > 1 {
      <Sortable
        class="choices"
        items={@chosen}
        id={it => it.id}
        name={it => it.title}
        label="Your choices"
        on.move={reorder(value)}
      >
        view row(listing) {
          <ChoiceRow listing={listing} index={@chosen.find_where(it => it.id == listing.id)}/>
        }
      </Sortable>
    } else if not @chosen.is_empty() {
      <ol class="choices fixed">
        for index, listing in @chosen { <li><ChoiceRow listing={listing} index={index}/></li> }
      </ol>
    }
  </section>
  if not @others.is_empty() {
    <section>
      <h2>"Not among your choices"</h2>
      <ul class="choices fixed others">
        for listing in @others { <li><ChoiceRow listing={listing} index={none}/></li> }
      </ul>
    </section>
  }
}

view ChoiceRow(listing: Listing, index: Size?) {
  <div class="choice">
    <div class="titled">
      if index is some(at) { <b class="rank">"{at + 1}"</b> }
      <div>
        <h3><a href="/periods/{listing.id}">{listing.title}</a></h3>
        <p class="muted dates">{date_range(listing.plan)}</p>
      </div>
    </div>
    <Verdict listing={listing}/>
    <RequestButton listing={listing}/>
  </div>
}
