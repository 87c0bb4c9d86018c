// The supervisor's forms for a season.
import editing { Draft }
import router
import text_search
import widgets/combobox
import widgets/dialog
import ../../src/periods { Listing, SeasonTerms }
import ../../src/seasons
import ./layout { Field, FormButtons }
import ./period_parts { date_range }

const limit_label = "Most that one person is granted"

// `listings` are the periods that may join one.
pub view NewSeasonDialog(listings: List<Listing>, on.close) {
  var chosen: List<combobox.Option> = []
  var search = ""
  live options = listings
    .map(it => combobox.Option { value: it.id, label: "{it.title} ({date_range(it.plan)})" })
    .filter(it => text_search.contains(it.label, @search))

  <dialog.Dialog class="roomy" aria-label="New season" on.close={on.close()}>
    <form
      on.submit={
        // allow(unchecked-edit): it makes a new season, and the limit of 1 is only a suggestion.
        id = await Server.seasons.add(form)
        router.push("/seasons/{id}")
      }
    >
      <h2>"Make a season"</h2>
      <Field label="Name" name="name" required autofocus/>
      <div class="hinted">
        <label for="period_ids">"Holidays to decide as one"</label>
        <combobox.MultiSelect
          id="period_ids"
          name="period_ids"
          chosen={@chosen}
          options={@options}
          on.search={@search = value}
          on.change={@chosen = value}
        />
        <small class="muted">"Choose two or more. They all have to close before any begins."</small>
      </div>
      <Field label={limit_label} name="limit" type="number" min="1" value="1" required/>
      <FormButtons save="Make it" on.cancel={on.close()}/>
    </form>
  </dialog.Dialog>
}

pub view SeasonButtons(season: SeasonTerms) {
  var is_editing = false

  fn dissolve() {
    detail = "Its requests stay, and each holiday is decided alone. The order of everyone's choices is forgotten."
    if await dialog.confirm(
      "Dissolve {season.name}?",
      detail,
      accept: "Dissolve it",
      decline: "Keep it",
      is_destructive: true,
    ) {
      await Server.seasons.dissolve(season.id)
      router.replace("/")
    }
  }

  <div class="row">
    <button on.click={@is_editing = true}>"Change the limit"</button>
    <button class="ghost" on.click={await dissolve()}>"Dissolve this season"</button>
  </div>
  if @is_editing {
    <LimitDialog season={season} on.close={@is_editing = false}/>
  }
}

view LimitDialog(season: SeasonTerms, on.close) {
  var draft = Draft.of(season.limit)

  <dialog.Dialog aria-label="Limit" on.close={on.close()}>
    <form
      edits={edit @draft}
      key={season.id}
      on.submit={
        await Server.seasons.set_limit(season.id, form)
        on.close()
      }
    >
      <h2>"The limit for {season.name}"</h2>
      <Field label={limit_label} type="number" min="1" value={edit @draft} required autofocus/>
      <FormButtons save="Save" on.cancel={on.close()}/>
    </form>
  </dialog.Dialog>
}
