// One season.
import ../../src/periods
import ./choices { Choices }
import ./layout { Shell }
import ./period_parts { limit_sentence }

view SeasonScreen(id: Text) at "/seasons/{id}" in Shell {
  live listings = await Server.periods.in_season(id)

  season = @listings.first()?.season else return

  <title>"{season.name} · Whose Turn"</title>
  <header>
    <hgroup>
      <h1>{season.name}</h1>
      <p class="terms">"These holidays are decided as one. {limit_sentence(season)}"</p>
    </hgroup>
  </header>
  <Choices season={season} listings={@listings}/>
}
