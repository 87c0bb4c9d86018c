// The supervisor's part of a season's screen, which has every list and everyone's choices.
import avatar { Avatar }
import calls
import fields
import extra/data_table
import widgets/dialog
import ../../share/standing { Standing }
import ../../src/lists { RankedList }
import ../../src/people
import ../../src/periods { Listing, SeasonTerms }
import ../../src/season_lists { SeasonReview }
import ./namesakes { Namesakes }
import ./period_parts { date_range, is_confirmed }
import ./whole_list { Lines, Result, rows_of }

pub view WholeSeason(season: SeasonTerms, listings: List<Listing>) {
  live review = Server.season_lists.review(season.id)
  live everyone = Server.people.list()
  live namesakes = Namesakes(@everyone else [])

  if @review is some(review) {
    <Sheet season={season} listings={listings} review={review} namesakes={@namesakes}/>
  }
}

data Chosen { period_id: Text, standing: Standing }

data PersonRow { id: Text, name: Text, label: Text, choices: List<Chosen> }

PersonRow is fields.Fields

fn people_on(review: SeasonReview, namesakes: Namesakes) -> List<PersonRow> {
  rows = review.sheet.choices.map((id, period_ids) => {
    name = review.names.get(id) else panic("a review names everyone who has asked")
    choices = period_ids.map(period_id => {
      list = review.sheet.lists.first_where(it => it.period_id == period_id)
        else panic("each choice is in the season")
      Chosen { period_id, standing: standing_on(list, id) else :set_aside }
    })

    PersonRow { id, name, label: namesakes.label(id, name), choices }
  })

  rows.sorted_by(row => row.label)
}

fn standing_on(list: RankedList, person_id: Str) -> Standing? {
  if list.lines.first_where(it => it.person_id == person_id) is some(line) {
    return :ranked(line.status)
  }

  list.spares_taken.first_where(it => it.person_id == person_id)?.standing()
}

// They may have taken a spare place in a period that wasn't among their choices.
fn gets_nothing(person_id: Str, lists: [RankedList]) -> Bool {
  not lists.any(list => standing_on(list, person_id) is some(it) and it.counts_as().holds_place())
}

fn empty_places(list: RankedList, listing: Listing) -> Int {
  places = if is_confirmed(listing) { listing.overview.places } else { list.plan.places }
  places
    - list.lines.count(line => line.status.holds_place())
    - list.spares_taken.count(it => it.is_held())
}

view Sheet(
  season: SeasonTerms,
  listings: List<Listing>,
  review: SeasonReview,
  namesakes: Namesakes,
) {
  live rows = people_on(review, namesakes)
  live left_out =
    @rows.filter(row => gets_nothing(row.id, review.sheet.lists)).map(row => row.label)
  live lists = review.sheet.lists.filter_map(list => {
    (copy list, copy try listings.first_where(it => it.id == list.period_id))
  })

  live unfilled = @lists
    .filter(((list, listing)) => empty_places(list, listing) > 0)
    .map(((list, listing)) => "{empty_places(list, listing)} for {listing.title}")

  <section class="whole-list">
    <header>
      <hgroup>
        <h2>"The whole season"</h2>
        <p>"Only supervisors see everyone's choices and these lists."</p>
      </hgroup>
      if not listings.any(is_confirmed) {
        <ConfirmButton season={season} review={review} left_out={@left_out.size}/>
      }
    </header>
    <dl class="gaps">
      <dt>"Who gets nothing"</dt>
      <dd>
        if @left_out.is_empty() { "Nobody who asked" } else { "{@left_out.join(", ")}" }
      </dd>
      <dt>"Empty places"</dt>
      <dd>
        if @unfilled.is_empty() { "None" } else { "{@unfilled.join(", ")}" }
      </dd>
    </dl>
    <People rows={@rows} listings={listings}/>
  </section>
  for (list, listing) in @lists key list.period_id {
    <section class="whole-list season-list">
      <hgroup>
        <h2><a href="/periods/{listing.id}">{listing.title}</a></h2>
        <p>"{date_range(list.plan)}. {listing.overview.places} may be away."</p>
      </hgroup>
      <Lines listing={listing} rows={rows_of(list, review.names, namesakes)}/>
    </section>
  }
}

view ConfirmButton(season: SeasonTerms, review: SeasonReview, left_out: Int) {
  live decision = calls.deciding_on(review.sheet)

  fn confirm() {
    lines = review.sheet.lists.flat_map(list => list.lines)
    granted = lines.count(line => line.status.is_away())
    set_aside = review.sheet.choices.values().sum(ids => ids.size) - lines.size
    detail = "{granted} will be granted, {lines.size - granted} refused and {set_aside} set aside, and {left_out.with_noun("person", "people")} will get nothing. All of its lists are confirmed together, and can't be reordered afterward."
    if await dialog.confirm("Confirm {season.name}?", detail, accept: "Confirm") {
      await Server.season_lists.confirm(@decision.seen)
    }
  }

  if review.obstacle is some(obstacle) { <p class="muted obstacle">{obstacle}</p> }
  <button class="primary" disabled={review.obstacle is not none} on.click={await confirm()}>
    "Confirm this season"
  </button>
}

view People(rows: List<PersonRow>, listings: List<Listing>) {
  live columns = [
    data_table.column("label", "Name"),
    data_table.column("results", "Choices, highest first", cell_class: "wrap", has_data: false),
  ]
  live table = data_table.table(rows, row => row.id, @columns)

  <data_table.Table table={@table} label="Everyone's choices" empty="Nobody has asked.">
    view cell(row, field) {
      if field == "label" {
        <span class="person"><Avatar name={row.name}/><span class="name">{row.label}</span></span>
      } else {
        <ol class="chosen">
          for chosen in row.choices key chosen.period_id {
            listing = listings.first_where(it => it.id == chosen.period_id) else continue
            <li>
              "{listing.holiday} "
              <Result listing={listing} standing={chosen.standing}/>
            </li>
          }
        </ol>
      }
    }
  </data_table.Table>
  if @table.page_count > 1 { <data_table.Footer table={@table}/> }
}
