// The directors' list of accounts.
import icons { Icon }
import extra/data_table
import widgets/dialog
import widgets/menus
import widgets/toasts
import ../../src/people { Person }
import ../../src/roles { Role }
import ./layout { Field }
import ./shell { Shell }

view PeopleScreen() at "/people" in Shell {
  live everyone = await Server.people.list()
  live columns = [
    data_table.column("name", "Name"),
    data_table.column("email", "Email"),
    data_table.column("role", "Role"),
    data_table.actions_column("Actions"),
  ]
  live table = data_table.table(
    @everyone,
    person => person.id,
    @columns,
    default_sort: "name",
    is_paged: false,
  )
  var is_inviting = false

  <title>"People"</title>
  <main class="flow">
    <header>
      <hgroup>
        <h1>"People"</h1>
        <p>
          "A member sees nothing until you name them the head of a "
          <a href="/departments">"department"</a> "."
        </p>
      </hgroup>
      <button class="primary" on.click={@is_inviting = true}>
        <Icon name={icons.plus}/>"Invite someone"
      </button>
    </header>
    <data_table.Table table={@table} label="People">
      view cell(person, field) {
        match field {
          "name" => {
            // Without this span, the look would pull the first badge back over the name.
            <span>{person.name}</span>
            if person.is_invited { " " <span class="badge">"Invited"</span> }
            if person.is_disabled { " " <span class="badge warning">"Disabled"</span> }
          }
          "email" => "{person.email}"
          "role" => "{person.role.label}"
          else => if person.may_change { <PersonMenu person={person}/> }
        }
      }
    </data_table.Table>
    if @is_inviting { <InvitationDialog on.close={@is_inviting = false}/> }
  </main>
}

view PersonMenu(person: Person) {
  fn invite_again() {
    await Server.people.invite_again(person.id)
    toasts.show("A new link is on its way to {person.email}.")
  }

  <menus.Menu class="ghost icon small" aria-label="Options for {person.email}">
    view label() { <Icon name={icons.ellipsis_vertical}/> }
    for role in Role.all.filter(it => it != person.role) key role {
      <menus.MenuItem on.click={Server.people.set_role(person.id, role)}>
        "Make {role.name}"
      </menus.MenuItem>
    }
    <menus.MenuItem on.click={Server.people.set_disabled(person.id, not person.is_disabled)}>
      if person.is_disabled { "Enable" } else { "Disable" }
    </menus.MenuItem>
    if person.is_invited {
      <menus.MenuItem on.click={await invite_again()}>"Invite again"</menus.MenuItem>
      <menus.MenuItem on.click={Server.people.withdraw(person.id)}>
        "Withdraw the invitation"
      </menus.MenuItem>
    }
  </menus.Menu>
}

view InvitationDialog(on.close) {
  <dialog.Dialog aria-label="New invitation" on.close={on.close()}>
    <h2>"New invitation"</h2>
    <form
      on.submit={
        await Server.people.invite(form)
        on.close()
      }
    >
      <Field label="Their name" name="name" required autocomplete="off" autofocus/>
      <Field label="Their email" name="email" type="email" required autocomplete="off"/>
      <label>
        "Their role"
        <select name="role">
          for role in Role.all key role { <option value={role}>{role.label}</option> }
        </select>
      </label>
      <p class="muted">"A director can demote or disable any other director, including you."</p>
      <footer>
        <button type="button" on.click={on.close()}>"Cancel"</button>
        <button class="primary">"Invite"</button>
      </footer>
    </form>
  </dialog.Dialog>
}
