// One season.
import ../../src/account
import ../../src/periods
import ./choices { Choices }
import ./layout { Shell }
import ./period_parts { is_confirmed, limit_sentence }
import ./season_forms { SeasonButtons }
import ./whole_season { WholeSeason }

view SeasonScreen(id: Text) at "/seasons/{id}" in Shell {
  live me = await Server.account.me()
  live listings = await Server.periods.in_season(id)

  season = @listings.first()?.season else return

  <title>"{season.name} · Whose Turn"</title>
  <header>
    <hgroup>
      <h1>{season.name}</h1>
      <p class="terms">"These holidays are decided as one. {limit_sentence(season)}"</p>
    </hgroup>
    if @me.is_supervisor and not @listings.any(is_confirmed) { <SeasonButtons season={season}/> }
  </header>

  // A supervisor's own choices come first while they can still be changed.
  if @me.is_supervisor and not season.allows_reordering {
    <WholeSeason season={season} listings={@listings}/>
  }
  <Choices season={season} listings={@listings}/>
  if @me.is_supervisor and season.allows_reordering {
    <WholeSeason season={season} listings={@listings}/>
  }
}
