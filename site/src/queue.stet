// A drawing of a list, with a seat for each place and then those who are waiting for one.
import ../../src/access { Overview }

// More would crowd the screen, so the rest are given as a number.
const max_seats = 8

pub view Queue(overview: Overview) {
  live mine = overview.mine?.index
  live set_aside = if overview.asked > overview.ranked {
    ", {overview.asked - overview.ranked} set aside"
  } else {
    ""
  }

  <div class="queue">
    <div class="seats" aria-hidden="true">
      <span class="within">
        <Seats
          indexes={overview.placed}
          free={overview.places - overview.placed.size}
          mine={@mine}
        />
      </span>
      if not overview.waiting.is_empty() {
        <span class="beyond"><Seats indexes={overview.waiting} free={0} mine={@mine}/></span>
      }
    </div>
    <p class="demand muted">
      "{overview.asked} asked for {overview.places.with_noun("place", "places")}{@set_aside}"
    </p>
  </div>
}

view Seats(indexes: List<Size>, free: Int, mine: Size?) {
  live first = indexes[..min(indexes.size, max_seats)].list()
  live taken = indexes.filter(index => @first.has(index) or index == mine)
  live free_shown = min(free, max_seats - @first.size)
  live hidden = indexes.size + free - @taken.size - @free_shown

  for index in @taken {
    if index == mine {
      <span class="seat mine">"You"</span>
    } else {
      <span class="seat">"{index + 1}"</span>
    }
  }
  for _ in 0..@free_shown { <span class="seat free"></span> }
  if @hidden > 0 { <span class="more">"+{@hidden}"</span> }
}
