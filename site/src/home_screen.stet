// The first screen, which has every period.
import locale
import ../../src/periods
import ./layout { Shell }

view HomeScreen() at "/" in Shell {
  live listings = await Server.periods.list()

  <h1>"Holidays"</h1>
  if @listings.is_empty() { <p class="empty">"No holidays are listed yet."</p> }
  for listing in @listings { <p>{locale.date(listing.plan.first_day)}</p> }
}
