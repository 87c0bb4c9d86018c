// Where someone stands on one list, and why.
import icons { Icon }
import locale
import ../../share/status { Status }
import ../../src/access { Choice, MySparePlace, Position }
import ../../src/periods { Listing }
import ../../src/reasons { Split }
import ./labels
import ./period_parts { has_asked, is_confirmed, my_standing, offer_deadline }
import ./queue { Queue }
import ./request_button { RequestButton }
import ./wording { ordinal, year_list }

// The answer in a few words.
pub view Verdict(listing: Listing) {
  if has_asked(listing) and listing.stage is :overdue {
    <p class="verdict status muted">"You asked, but nothing was decided"</p>
  } else if my_standing(listing) is some(standing) {
    <p class="verdict status {labels.tone(standing)}">{verdict(listing)}</p>
  } else if listing.stage is :open and listing.overview.my_refusals > 0 {
    <p class="verdict status primary">
      "You have {listing.overview.my_refusals.with_noun("refusal", "refusals")} in your favor"
    </p>
  } else {
    <p class="verdict status muted">
      if listing.stage is :open { "You haven't asked" } else { "You didn't ask" }
    </p>
  }
}

fn verdict(listing: Listing) -> Text {
  if listing.overview.mine is some(mine) { return ranked_verdict(listing, mine) }
  if listing.overview.my_spare is some(spare) { return spare_verdict(spare) }
  if is_confirmed(listing) { "Set aside for a higher choice" } else { "Set aside as things stand" }
}

fn ranked_verdict(listing: Listing, mine: Position) -> Text {
  if mine.taken_by is some(taker) { return mine.status.taken_message(taker) }
  match mine.status {
    :granted if not is_confirmed(listing) => "You'd get it as things stand"
    :waiting if not is_confirmed(listing) => "You'd miss out as things stand"
    :granted => "It's yours"
    :promoted => "A place came free, and it's yours"
    :offered if listing.stage is :over => "You were offered a place, and didn't accept"
    :offered => "A place came free. Accept it by {offer_deadline(listing)}"
    :waiting if listing.stage is :confirmed =>
      "You're {ordinal(mine.waiting_ahead + 1)} on the waiting list"
    :waiting => "You missed out"
    :stood_down => "You stood down"
    :returned => "You gave it back"
    :taken_back | :struck_off => panic("the log says who did that")
  }
}

fn spare_verdict(spare: MySparePlace) -> Text {
  if spare.taken_by is some(taker) { return "{taker} gave back your spare place" }
  if spare.status.is_away() { "A spare place is yours" } else { "You gave back your spare place" }
}

pub view PositionCard(listing: Listing) {
  <div class="card stack wide position">
    <header>
      <hgroup>
        <h2>
          if listing.overview.mine is some(mine) {
            "You're {ordinal(mine.index + 1)} of {listing.overview.ranked}"
          } else if listing.overview.my_spare is not none {
            "You took a spare place"
          } else if has_asked(listing) {
            "Your request is set aside"
          } else if listing.stage is :open {
            "Want these days off?"
          } else {
            "You're not on this list"
          }
        </h2>
        <Verdict listing={listing}/>
      </hgroup>
      <RequestButton listing={listing}/>
    </header>
    <Queue listing={listing}/>
    if has_asked(listing) { <ReasonList listing={listing}/> }
    <p class="muted outlook">{outlook(listing)}</p>
  </div>
}

fn outlook(listing: Listing) -> Text {
  standing = my_standing(listing)
    else return "Not asking earns you no priority for next time, and costs you none."
  if not is_confirmed(listing) {
    if listing.stage is :overdue {
      return "These dates have begun, so nobody can withdraw and the list can't be confirmed. A supervisor can copy in what really happened, or move it to later dates."
    }

    if listing.season is some(season) {
      return "This can change until {season.name} is confirmed, as people ask, withdraw or reorder their choices, and as other holidays are decided."
    }

    return "This can change until the list is confirmed, as people ask or withdraw and as other holidays are decided."
  }

  if standing is :set_aside {
    return "You aren't waiting for a place. This counts as neither granted nor refused, and takes nothing from your earlier refusals."
  }

  outlook_after(listing, standing.counts_as())
}

fn outlook_after(listing: Listing, status: Status) -> Text {
  match status {
    :granted | :promoted => "Having {listing.holiday} clears your refusals of it."
    :offered if listing.stage is not :over => "It's held for you. Until you accept, you aren't away, and this counts as a refusal. Accepting clears your refusals of {listing.holiday}."
    _ if listing.overview.is_granted_since =>
      "You've been granted {listing.holiday} since, which cleared your refusals up to then."
    :waiting | :stood_down | :offered | :taken_back | :struck_off =>
      "This refusal moves you up the list the next time you ask for {listing.holiday}."
    :returned =>
      "This counts as neither granted nor refused, and your earlier refusals still stand."
  }
}

view ReasonList(listing: Listing) {
  <h3>
    if is_confirmed(listing) { "Why, as things stood when it was confirmed" } else { "Why" }
  </h3>
  <ol class="reasons">
    if listing.overview.choice is some(choice) { <ChoiceReason listing={listing} choice={choice}/> }
    if listing.overview.mine is some(mine) { <RankReasons listing={listing} mine={mine}/> }
  </ol>
}

view ChoiceReason(listing: Listing, choice: Choice) {
  live you_got = if is_confirmed(listing) { "You were granted" } else { "You'd be granted" }
  live is_now = if listing.overview.my_spare is none { "is" } else { "was" }
  live above = locale.list(choice.granted_above)

  season = listing.season else return

  <li>
    <Icon name={icons.list_ordered}/>
    <p>
      if is_confirmed(listing) { "This was" } else { "This is" }
      " your {ordinal(choice.number)} choice of {choice.out_of} in {season.name}."
    </p>
    <small>
      if listing.overview.mine is none {
        "{@you_got} {@above}, which you put higher. That's the limit of {season.limit}, so this {@is_now} set aside."
      } else if choice.granted_above.is_empty() {
        "No higher choice counts against it."
      } else {
        "{@you_got} {@above}, which you put higher. That counts here as {counted(choice.granted_above.size, "more holiday", "more holidays")} granted."
      }
    </small>
  </li>
}

view RankReasons(listing: Listing, mine: Position) {
  live have = if is_confirmed(listing) { "had" } else { "have" }
  live tie = mine.reasons.by_request_order
  live higher = listing.overview.choice?.granted_above.size else 0
  live plus = if @higher > 0 {
    ", plus {counted(@higher, "higher choice", "higher choices")}"
  } else {
    ""
  }

  <li>
    <Icon name={icons.history}/>
    <p>
      "You {@have} {counted(mine.refused_in.size, "refusal", "refusals")} of {listing.holiday} to carry over{aside(year_list(mine.refused_in))}."
    </p>
    <small>{effect(mine.reasons.by_refusals, "with more refusals", "with fewer refusals")}</small>
  </li>
  <li>
    <Icon name={icons.scale}/>
    <p>
      "You {@have} {counted(mine.granted.size, "other holiday", "other holidays")} granted in {listing.plan.first_day.year}{aside(locale.list(mine.granted))}{@plus}."
    </p>
    <small>
      {effect(
        mine.reasons.by_grants,
        "with fewer",
        "with more",
        opening: "Of those level with you on refusals, ",
      )}
    </small>
  </li>
  if @tie.ahead + @tie.behind > 0 {
    <li>
      <Icon name={icons.clock}/>
      <p>
        "You're level with {counted(@tie.ahead + @tie.behind, "other", "others")} on both counts."
      </p>
      <small>{effect(@tie, "who asked earlier", "who asked later")}</small>
    </li>
  }
}

fn effect(split: Split, why_ahead: Str, why_behind: Str, opening: Str = "") -> Text {
  var clauses = List<Text>()
  if split.ahead > 0 {
    clauses.push("{people_are(split.ahead, why_ahead)} ahead of you")
  }

  if split.behind > 0 {
    clauses.push("{people_are(split.behind, why_behind)} behind you")
  }

  if clauses.is_empty() {
    "That makes no difference here."
  } else {
    "{opening}{clauses.join(", and ")}."
  }
}

fn people_are(count: Int, which: Str) -> Text {
  if count == 1 { "1 person {which} is" } else { "{count} people {which} are" }
}

fn counted(count: Int, one: Str, many: Str) -> Text {
  if count == 0 { "no {many}" } else { count.with_noun(one, many) }
}

fn aside(detail: Str) -> Text {
  if detail.is_empty() { "" } else { " ({detail})" }
}
