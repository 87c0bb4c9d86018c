// Where a supervisor copies in the results from before the team used this book.
import calls { Seen }
import icons { Icon }
import locale
import text_search
import extra/data_table
import widgets/combobox
import widgets/dialog
import ../../src/earlier_years { Colleague, EarlierYear, LogEntry, Version }
import ../../src/people { Person }
import ./layout { Field, FormButtons, Shell }
import ./namesakes { Namesakes }
import ./period_forms { HolidayField }

view EarlierYearsScreen() at "/book/earlier-years" in Shell {
  live years = await Server.earlier_years.list()
  live everyone = await Server.people.list()
  live namesakes = Namesakes(@everyone)
  live columns = [
    data_table.column("holiday", "Holiday"),
    data_table.column("year", "Year"),
    data_table.column("had", "Had it", cell_class: "wrap", has_data: false),
    data_table.column("missed", "Refused", cell_class: "wrap", has_data: false),
    data_table.actions_column("Actions", width: 170),
  ]
  live table =
    data_table.table(@years, it => "{it.holiday_id} {it.year}", @columns, default_sort: "-year")
  var is_adding = false

  <title>"Earlier years · Whose Turn"</title>
  <header>
    <hgroup>
      <h1>"Earlier years"</h1>
      <p>
        "Copy in results from before you used this book, or in place of a list that wasn't confirmed in time. They count like any others, and each person sees their own."
      </p>
    </hgroup>
    <button class="primary" on.click={@is_adding = true}>
      <Icon name={icons.plus}/>"Copy in a year"
    </button>
  </header>
  <data_table.Table table={@table} label="Copied results" empty="Nothing has been copied in.">
    view cell(copied, field) {
      <YearCell copied={copied} field={field} namesakes={@namesakes}/>
    }
  </data_table.Table>
  if @table.page_count > 1 { <data_table.Footer table={@table}/> }
  <ChangeLog namesakes={@namesakes}/>
  if @is_adding { <AddDialog on.close={@is_adding = false}/> }
}

view ChangeLog(namesakes: Namesakes) {
  var query = data_table.Query {}
  live page = Server.earlier_years.log(@query)
  live columns = [
    data_table.column("by", "Who", sortable: false, cell_class: "wrap"),
    data_table.column("what", "Change", sortable: false, cell_class: "wrap"),
    data_table.column("at", "When", sortable: false),
    data_table.column("before", "Before", sortable: false, cell_class: "wrap"),
    data_table.column("after", "After", sortable: false, cell_class: "wrap"),
  ]
  live table = data_table.table(
    @page?.rows,
    entry => entry.id,
    @columns,
    @query,
    server_total: @page?.total else 0,
    on.query: @query = value,
  )

  <section class="changes">
    <hgroup>
      <h2>"Who changed what"</h2>
      <p>"Every supervisor can read this, and nobody can change or erase it."</p>
    </hgroup>
    <data_table.Table
      table={@table}
      label="Changes to earlier years"
      empty="No changes have been logged."
    >
      view cell(entry, field) {
        match field {
          "what" => <span class="deed">"{deed(entry)} {entry.title}"</span>
          "by" => <span class="author">{namesakes.label(entry.by.id, entry.by.name)}</span>
          "at" => <span class="when">{locale.date_time(entry.at)}</span>
          "before" => <VersionCell version={entry.before} namesakes={namesakes}/>
          else => <VersionCell version={entry.after} namesakes={namesakes}/>
        }
      }
    </data_table.Table>
    if @table.page_count > 1 { <data_table.Footer table={@table}/> }
  </section>
}

fn deed(entry: LogEntry) -> Text {
  if entry.before is none {
    "Copied in"
  } else if entry.after is none {
    "Removed"
  } else {
    "Corrected"
  }
}

view VersionCell(version: Version?, namesakes: Namesakes) {
  <div class="version">
    if version is some(year) {
      <div>"Had it: {names(year.granted, namesakes)}"</div>
      <div>"Refused: {names(year.refused, namesakes)}"</div>
    } else {
      <div class="muted">"Not in the book"</div>
    }
  </div>
}

view YearCell(copied: EarlierYear, field: Text, namesakes: Namesakes) {
  match field {
    "holiday" => "{copied.holiday}"
    "year" => "{copied.year}"
    "had" => "{names(copied.granted, namesakes)}"
    "missed" => "{names(copied.refused, namesakes)}"
    else => <YearButtons copied={copied} namesakes={namesakes}/>
  }
}

fn names(colleagues: [Colleague], namesakes: Namesakes) -> Text {
  if colleagues.is_empty() { return "Nobody" }
  colleagues.map(it => namesakes.label(it.id, it.name)).join(", ")
}

view YearButtons(copied: EarlierYear, namesakes: Namesakes) {
  live decision = calls.deciding_on(copied)
  live title = "{copied.holiday} {copied.year}"
  var correcting: EarlierYear? = none  // This is the year as it was when the form opened.

  fn remove() {
    detail = "It will stop counting for lists that aren't confirmed yet."
    if await dialog.confirm("Remove {@title}?", detail, accept: "Remove it", is_destructive: true) {
      await Server.earlier_years.remove(@decision.seen)
    }
  }

  <button class="ghost small" aria-label="Correct {@title}" on.click={@correcting = copied}>
    "Correct"
  </button>
  <button class="ghost small" aria-label="Remove {@title}" on.click={await remove()}>
    "Remove"
  </button>
  if @correcting is some(original) {
    <CorrectDialog original={original} namesakes={namesakes} on.close={@correcting = none}/>
  }
}

view AddDialog(on.close) {
  <dialog.Dialog class="roomy" aria-label="Earlier year" on.close={on.close()}>
    <form
      on.submit={
        await Server.earlier_years.add(form)
        on.close()
      }
    >
      <h2>"Copy in a year"</h2>
      <HolidayField/>
      <Field label="Year it began in" name="year" inputmode="numeric" required/>
      <PeopleField label="Who had it" name="granted"/>
      <PeopleField label="Who asked and was refused" name="refused"/>
      <FormButtons save="Save" on.cancel={on.close()}/>
    </form>
  </dialog.Dialog>
}

view CorrectDialog(original: EarlierYear, namesakes: Namesakes, on.close) {
  <dialog.Dialog class="roomy" aria-label="Correction" on.close={on.close()}>
    <form
      on.submit={
        // allow(unchecked-edit): `original` is a copy from when the form opened, which no refresh changes.
        await Server.earlier_years.correct(Seen.of(original), form)
        on.close()
      }
    >
      <h2>"{original.holiday} {original.year}"</h2>
      <PeopleField
        label="Who had it"
        name="granted"
        initial={options_for(original.granted, namesakes)}
      />
      <PeopleField
        label="Who asked and was refused"
        name="refused"
        initial={options_for(original.refused, namesakes)}
      />
      <FormButtons save="Save" on.cancel={on.close()}/>
    </form>
  </dialog.Dialog>
}

view PeopleField(label: Str, name: HtmlName, initial: List<combobox.Option> = []) {
  var chosen = initial
  var search = ""
  live everyone = Server.people.list()
  live options = @everyone.map(team => matching_options(team, @search))

  <div class="hinted">
    <label for={name}>{label}</label>
    <combobox.MultiSelect
      id={name}
      name={name}
      chosen={@chosen}
      options={@options}
      on.search={@search = value}
      on.change={@chosen = value}
    />
  </div>
}

fn matching_options(team: [Person], search: Str) -> List<combobox.Option> {
  found = team.filter(person => text_search.contains(person.name, search))
  options_for(found.map(person => Colleague { id: person.id, name: person.name }), Namesakes(team))
}

fn options_for(colleagues: [Colleague], namesakes: Namesakes) -> List<combobox.Option> {
  colleagues.map(it => combobox.Option { value: it.id, label: namesakes.label(it.id, it.name) })
}
