// The supervisors' list of accounts. For anyone else the query is refused.
import avatar { Avatar }
import icons { Icon }
import extra/data_table
import widgets/dialog
import widgets/menus
import widgets/toasts
import ../../src/people { Person }
import ./layout { Field, FormButtons, Shell }

view PeopleScreen() at "/people" in Shell {
  live everyone = await Server.people.list()
  live columns = [
    data_table.column("name", "Name"),
    data_table.column("email", "Email"),
    data_table.column("role", "Role"),
    data_table.actions_column("Actions"),
  ]
  live table = data_table.table(@everyone, person => person.id, @columns, default_sort: "name")
  var is_inviting = false

  <title>"People"</title>
  <header>
    <hgroup><h1>"People"</h1><p>"Only those you invite can sign in."</p></hgroup>
    <button class="primary" on.click={@is_inviting = true}>
      <Icon name={icons.user_plus}/>"Invite someone"
    </button>
  </header>
  <data_table.Search table={@table}/>
  <data_table.Table table={@table} label="People" cell={PersonCell}/>
  if @table.page_count > 1 { <data_table.Footer table={@table}/> }
  if @is_inviting { <InviteDialog on.close={@is_inviting = false}/> }
}

view PersonCell(person: Person, field: Text) {
  match field {
    "name" => <span class="person"><Avatar name={person.name}/>{person.name}</span>
    "email" => "{person.email}"
    "role" => <span class="row role">
      if person.role is :supervisor { "Supervisor" } else { "Staff" }
      if person.has_left {
        <span class="badge">"Left"</span>
      } else if person.needs_new_invitation {
        <span class="badge danger">"Needs a new invitation"</span>
      } else if person.is_invited {
        <span class="badge warning">"Invited"</span>
      }
    </span>
    else => if not person.is_me { <PersonMenu person={person}/> }
  }
}

view PersonMenu(person: Person) {
  fn remove() {
    detail = "They won't be able to sign in. Their requests are withdrawn and their coming places go to the next in line, even if you bring them back. Each place that they lose counts as a refusal, unless it was a spare one."
    ending = if person.role is :supervisor {
      " Invitations that they sent will stop working."
    } else {
      ""
    }

    if await dialog.confirm(
      "Remove {person.name}?",
      "{detail}{ending}",
      accept: "Remove",
      is_destructive: true,
    ) {
      await Server.people.remove(person.id)
    }
  }

  fn invite_again() {
    await Server.people.invite(person.name, person.email, person.role)
    toasts.show("A new link is on its way to {person.email}.")
  }

  <menus.Menu class="ghost icon small" aria-label="Change {person.email}">
    view label() { <Icon name={icons.ellipsis}/> }
    if person.has_left {
      <menus.MenuItem on.click={await Server.people.bring_back(person.id)}>
        "Bring back"
      </menus.MenuItem>
    } else {
      if person.is_invited {
        <menus.MenuItem on.click={await invite_again()}>"Invite again"</menus.MenuItem>
      }
      if person.role is :staff {
        <menus.MenuItem on.click={await Server.people.set_role(person.id, :supervisor)}>
          "Make supervisor"
        </menus.MenuItem>
      } else {
        <menus.MenuItem on.click={await Server.people.set_role(person.id, :staff)}>
          "Make staff"
        </menus.MenuItem>
      }
      <menus.MenuItem class="danger" on.click={await remove()}>
        "Remove from the team"
      </menus.MenuItem>
    }
  </menus.Menu>
}

view InviteDialog(on.close) {
  <dialog.Dialog aria-label="Invitation" on.close={on.close()}>
    <form
      on.submit={
        await Server.people.invite(form)
        toasts.show("Their invitation is on its way.", kind: :success)
        on.close()
      }
    >
      <h2>"Invite someone"</h2>
      <Field label="Their name" name="name" required autocomplete="off" autofocus/>
      <Field label="Their email" name="email" type="email" required autocomplete="off"/>
      <label>
        "Their role"
        <select name="role">
          <option value="staff">"Staff"</option>
          <option value="supervisor">"Supervisor"</option>
        </select>
      </label>
      <p class="muted">"A supervisor can demote or remove any other, including you."</p>
      <FormButtons save="Invite" on.cancel={on.close()}/>
    </form>
  </dialog.Dialog>
}
