// A drawing of a list, with a seat for each place and then those who are waiting for one.
import ../../src/periods { Listing }
import ./period_parts { spare_count }

// More would crowd the screen, so the rest are given as a number.
const max_seats = 8

pub view Queue(listing: Listing) {
  overview = listing.overview
  set_aside = if overview.asked > overview.ranked {
    ", {overview.asked - overview.ranked} set aside"
  } else {
    ""
  }

  // Those who took a spare place have no position, so their seats follow the list's.
  spares_held = overview.places - overview.placed.size - overview.spare_count
  placed = overview.placed + List.filled_by(spares_held, i => overview.ranked + i)
  mine = if overview.my_spare?.status == :granted {
    some(overview.ranked)
  } else {
    overview.mine?.index
  }

  <div class="queue">
    <div class="seats" aria-hidden="true">
      <span class="within">
        <Seats indexes={placed} ranked={overview.ranked} free={overview.spare_count} mine={mine}/>
      </span>
      if not overview.waiting.is_empty() {
        <span class="beyond">
          <Seats indexes={overview.waiting} ranked={overview.ranked} free={0} mine={mine}/>
        </span>
      }
    </div>
    <p class="demand muted">
      "{overview.asked} asked for {overview.places.with_noun("place", "places")}{set_aside}"
    </p>
    match spare_count(listing) {
      none => {}
      some(0) => <p class="spare muted">"No spare places"</p>
      some(count) => <p class="spare success">{count.with_noun("spare place", "spare places")}</p>
    }
  </div>
}

view Seats(indexes: List<Size>, ranked: Size, free: Int, mine: Size?) {
  live first = indexes[..min(indexes.size, max_seats)].list()
  live taken = indexes.filter(index => @first.has(index) or index == mine)
  live free_shown = min(free, max_seats - @first.size)
  live hidden = indexes.size + free - @taken.size - @free_shown

  for index in @taken {
    if index == mine {
      <span class="seat mine">"You"</span>
    } else if index < ranked {
      <span class="seat">"{index + 1}"</span>
    } else {
      <span class="seat">"✓"</span>
    }
  }
  for _ in 0..@free_shown { <span class="seat free"></span> }
  if @hidden > 0 { <span class="more">"+{@hidden}"</span> }
}
