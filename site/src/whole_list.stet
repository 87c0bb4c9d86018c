// The supervisor's part of a period's screen, which has everyone who asked or took a spare place.
import avatar { Avatar }
import calls
import fields
import locale
import extra/data_table
import widgets/dialog
import ../../share/standing { Standing }
import ../../src/lists { Line, RankedList, Review }
import ../../src/people
import ../../src/periods { Listing }
import ./labels
import ./namesakes { Namesakes }
import ./period_parts { is_confirmed }
import ./place_buttons { AddPlaceButton, GiveUpButton }
import ./wording { year_list }

pub view WholeList(listing: Listing) {
  live review = Server.lists.review(listing.id)
  live everyone = Server.people.list()
  live namesakes = Namesakes(@everyone else [])

  <section class="whole-list">
    <header>
      <hgroup>
        <h2>"The whole list"</h2>
        <p>
          "{listing.overview.places} may be away. Ties go to whoever asked first. Only supervisors see this list."
        </p>
      </hgroup>
      if @review is some(review) and not is_confirmed(listing) {
        <ConfirmButton listing={listing} review={review}/>
      }
      <AddPlaceButton listing={listing}/>
    </header>
    <Lines listing={listing} rows={@review.map(it => rows_of(it.list, it.names, @namesakes))}/>
  </section>
}

view ConfirmButton(listing: Listing, review: Review) {
  live decision = calls.deciding_on(review.list)

  fn confirm() {
    granted = review.list.lines.count(line => line.status.is_away())
    detail = "{granted} will be granted and {review.list.lines.size - granted} refused. The order can't be changed afterward."
    if await dialog.confirm("Confirm {listing.title}?", detail, accept: "Confirm") {
      await Server.lists.confirm(@decision.seen)
    }
  }

  if review.obstacle is some(obstacle) { <p class="muted">{obstacle}</p> }
  if listing.season is some(season) {
    <a class="button" href="/seasons/{season.id}">"Review {season.name}"</a>
  } else if listing.stage is not :overdue {
    <button class="primary" disabled={review.obstacle is not none} on.click={await confirm()}>
      "Confirm this list"
    </button>
  }
}

// `line` is none for someone who took a spare place.
pub data Row { person_id: Text, name: Text, label: Text, standing: Standing, line: Line? }

pub Row is fields.Fields

pub fn rows_of(list: RankedList, names: Map<Text, Text>, namesakes: Namesakes) -> List<Row> {
  people = list.lines.map(line => (line.person_id, Standing.ranked(line.status), some(copy line)))
    + list.spares_taken.map(it => (it.person_id, it.standing(), none))
  people.map(((person_id, standing, line)) => {
    name = names.get(person_id) else panic("a review names everyone on its list")
    Row { person_id, name, label: namesakes.label(person_id, name), standing, line }
  })
}

pub view Lines(listing: Listing, rows: List<Row>?) {
  live plus = if listing.season is none { "" } else { ", plus higher choices" }
  live empty = if listing.overview.asked == 0 {
    "Nobody has asked."
  } else {
    "Every request is set aside."
  }

  live columns = [
    data_table.column("position", "Position", sortable: false, has_data: false),
    data_table.column("refused_in", "Refused since last had", has_data: false),
    data_table.column(
      "granted",
      "Granted in {listing.plan.first_day.year}{@plus}",
      has_data: false,
    ),
    data_table.column("status", "Result", has_data: false),
    data_table.actions_column("Actions", width: 140),
  ]
  live table = data_table.table(rows, row => row.person_id, @columns)

  <data_table.Table table={@table} label="Ranked requests" empty={@empty}>
    view cell(row, field) {
      Row { person_id, name, label, standing, line } = row
      match field {
        "position" => <span class="person">
          <b class="rank">
            if line is some(ranked) { "{ranked.position}" } else { "–" }
          </b>
          <Avatar name={name}/>
          <span class="name">{label}</span>
        </span>
        "refused_in" if line is some(ranked) => <Tally
          count={ranked.refused_in.size}
          detail={year_list(ranked.refused_in)}
        />
        "granted" if line is some(ranked) => <Tally
          count={ranked.granted.size + ranked.higher_choices}
          detail={grants_detail(ranked)}
        />
        "refused_in" | "granted" => <span class="muted">"Not ranked"</span>
        "status" => <Result listing={listing} standing={standing}/>
        else => <GiveUpButton
          listing={listing}
          person_id={person_id}
          standing={standing}
          name={label}
        />
      }
    }
  </data_table.Table>
  if @table.page_count > 1 { <data_table.Footer table={@table}/> }
}

fn grants_detail(line: Line) -> Text {
  if line.higher_choices == 0 { return locale.list(line.granted) }
  locale.list(line.granted + [line.higher_choices.with_noun("higher choice", "higher choices")])
}

view Tally(count: Int, detail: Str) {
  <span class="tally">
    if count == 0 {
      <span class="muted">"0"</span>
    } else {
      <b>"{count}"</b> <span class="muted">" ({detail})"</span>
    }
  </span>
}

pub view Result(listing: Listing, standing: Standing) {
  if listing.stage is :overdue {
    <span class="status muted">"Not decided"</span>
  } else {
    <span class="status {labels.tone(standing)}">
      {if is_confirmed(listing) { labels.label(standing) } else { labels.proposed_label(standing) }}
    </span>
  }
}
