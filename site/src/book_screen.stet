// The supervisor's view of who is owed which holiday.
import avatar { Avatar }
import editing { Draft }
import extra/data_table
import widgets/dialog
import widgets/menus
import ../../src/holidays { Holiday }
import ../../src/people
import ../../src/records { TeamBook, TeamRow }
import ./layout { Field, FormButtons, Shell }
import ./namesakes { Namesakes }

view BookScreen() at "/book" in Shell {
  live book = await Server.records.team()
  live everyone = await Server.people.list()
  live leaver_ids = @everyone.filter(person => person.has_left).map(person => person.id)
  live namesakes = Namesakes(@everyone)
  live rows = @book.rows.filter(row => not @leaver_ids.has(row.id))

  <title>"The book · Whose Turn"</title>
  <header>
    <hgroup>
      <h1>"The book"</h1>
      <p>"How often each person has been refused each holiday since they last had it."</p>
    </hgroup>
    if not @book.holidays.is_empty() { <RenameMenu listed={@book.holidays}/> }
    <a class="button" href="/book/earlier-years">"Earlier years"</a>
  </header>
  <TeamTable book={@book} rows={@rows} namesakes={@namesakes}/>
}

view TeamTable(book: TeamBook, rows: List<TeamRow>, namesakes: Namesakes) {
  live columns = columns_of(book)
  live table = data_table.table(rows, row => row.id, @columns, default_sort: "name")

  <data_table.Search table={@table}/>
  <data_table.Table table={@table} label="Refusals to carry over" cards={false} class="pin-first">
    view cell(row, field) {
      if book.holidays.find_where(holiday => holiday.id == field) is some(column) {
        <Owed refusals={row.refusals.get(column) else 0}/>
      } else if field == "name" {
        <span class="person">
          <Avatar name={row.name}/>
          <a href="/book/people/{row.id}">{namesakes.label(row.id, row.name)}</a>
        </span>
      } else {
        <span class="figure">"{row.granted}"</span>
      }
    }
  </data_table.Table>
  if @table.page_count > 1 { <data_table.Footer table={@table}/> }
}

fn columns_of(book: TeamBook) -> List<data_table.Column> {
  var columns: List<data_table.Column> = [data_table.column("name", "Name")]
  for holiday in book.holidays {
    columns.push(data_table.column(holiday.id, holiday.name, has_data: false))
  }

  columns.push(data_table.column("granted", "Granted in {book.year}"))
  columns
}

view Owed(refusals: Int) {
  <span class="figure owed owed-{min(refusals, 3)}">"{refusals}"</span>
}

view RenameMenu(listed: List<Holiday>) {
  var chosen_id = ""

  <menus.Menu class="ghost">
    view label() { "Rename a holiday" }
    for holiday in listed {
      <menus.MenuItem aria-label="Rename {holiday.name}" on.click={@chosen_id = holiday.id}>
        {holiday.name}
      </menus.MenuItem>
    }
  </menus.Menu>
  if listed.first_where(it => it.id == @chosen_id) is some(holiday) {
    <RenameDialog holiday={holiday} on.close={@chosen_id = ""}/>
  }
}

view RenameDialog(holiday: Holiday, on.close) {
  var draft = Draft.of(holiday.name)

  <dialog.Dialog aria-label="Rename" on.close={on.close()}>
    <form
      edits={edit @draft}
      key={holiday.id}
      on.submit={
        await Server.holidays.rename(holiday.id, form)
        on.close()
      }
    >
      <h2>"Rename {holiday.name}"</h2>
      <Field label="New name" value={edit @draft} required autofocus/>
      <p class="muted">"Every year of it gets this name, and everyone keeps their refusals."</p>
      <FormButtons save="Save" on.cancel={on.close()}/>
    </form>
  </dialog.Dialog>
}
