// The admins' list of accounts. For anyone else the query is refused, and they get the error page.
import extra/data_table
import widgets/menus
import ../../src/people { Person }
import ../../src/roles { Role }
import ./layout { Field, Shell }

view PeopleScreen() at "/people" in Shell {
  live everyone = await Server.people.list()
  live columns = [
    data_table.column("name", "Name"),
    data_table.column("email", "Email"),
    data_table.column("role", "Role", filter: true),
    data_table.actions_column("Changes", width: 110),
  ]
  live table = data_table.table(@everyone, person => person.email, @columns)

  <title>"People"</title>
  <hgroup>
    <h1>"People"</h1>
    <p>"Disabling someone closes their open studies. Enabling them again reopens none."</p>
  </hgroup>
  <data_table.DataTable table={@table} label="People">
    view cell(person, field) {
      match field {
        "name" => <Name person={person}/>
        "actions" => if person.may_change { <ChangeMenu person={person}/> }
        else => "{@table.cell_text(person, field)}"
      }
    }
  </data_table.DataTable>
  <section><h2>"Invite someone"</h2><InviteForm/></section>
}

view Name(person: Person) {
  "{person.name} "
  if person.is_invited { <span class="badge">"Invited"</span> }
  if person.is_disabled { <span class="badge danger">"Disabled"</span> }
}

view ChangeMenu(person: Person) {
  <menus.Menu class="small" aria-label="Change {person.email}">
    view label() { "Change" }
    for role in Role.all.filter(it => it != person.role) key role {
      <menus.MenuItem on.click={await Server.people.set_role(person.email, role)}>
        "Make {role.name}"
      </menus.MenuItem>
    }
    <menus.MenuItem
      on.click={await Server.people.set_disabled(person.email, not person.is_disabled)}
    >
      if person.is_disabled { "Enable" } else { "Disable" }
    </menus.MenuItem>
    if person.is_invited {
      <menus.MenuItem on.click={await Server.people.withdraw(person.email)}>
        "Withdraw the invitation"
      </menus.MenuItem>
    }
  </menus.Menu>
}

view InviteForm() {
  <form
    class="card short-form"
    on.submit={
      await Server.people.invite(form)
      form.reset()
    }
  >
    <Field label="Their name" name="name" required autocomplete="off"/>
    <Field label="Their email" name="email" type="email" required autocomplete="off"/>
    <label>
      "Their role"
      <select name="role">
        for role in Role.all key role { <option value={role}>{role.name}</option> }
      </select>
    </label>
    <p class="muted">
      "A researcher can create studies. An admin can too, and can demote or disable any other admin, including you."
    </p>
    <button class="primary">"Invite"</button>
  </form>
}
