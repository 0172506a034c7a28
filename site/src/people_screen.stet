// The admin's list of accounts. For anyone else the query is refused, and they get the error page.
import extra/data_table { column }
import ../../share/things { capitalized }
import ../../src/people { Person }
import ../../src/roles { Role }
import ./layout { Field, Shell }

view PeopleScreen() at "/people" in Shell {
  live everyone = await Server.people.list()
  live columns = [
    column("name", "Name", also_shows: ["email"]),
    column("role", "Role", filter: true),
    column("change", "Change", cell_class: "wrap", has_data: false),
  ]
  live table = data_table.table(@everyone, person => person.id, @columns, default_sort: "-role")

  <title>"People"</title>
  <h1>"People"</h1>
  <InviteForm/>
  <div class="row">
    <data_table.Search table={@table} label="Search people"/>
    <data_table.Filter table={@table} field="role"/>
  </div>
  <data_table.Table table={@table} label="People">
    view cell(person, field) { <PersonCell person={person} field={field}/> }
  </data_table.Table>
  <data_table.Footer table={@table}/>
}

view InviteForm() {
  <form
    class="card long-form"
    on.submit={
      await Server.people.invite(form)
      form.reset()
    }
  >
    <hgroup>
      <h2>"Invite a colleague"</h2>
      <p>
        "Officers log trays. Clerks also handle claims. Admins can do everything, and can demote or disable each other."
      </p>
    </hgroup>
    <div class="fields">
      <Field label="Their name" name="name" required autocomplete="off"/>
      <Field label="Their email" name="email" type="email" required autocomplete="off"/>
      <label>
        "Their role"
        <select name="role">
          for role in Role.all if role is not :traveler {
            <option value={role}>{capitalized(role.name)}</option>
          }
        </select>
      </label>
    </div>
    <footer><button class="primary">"Invite"</button></footer>
  </form>
}

view PersonCell(person: Person, field: Str) {
  match field {
    "name" => <div class="two-lines">{person.name}<small>{person.email}</small></div>
    "role" => <span class="badge" class.primary={person.role is not :traveler}>
      {capitalized(person.role.name)}
      if person.is_invited { ", invited" }
      if person.is_disabled { ", disabled" }
    </span>
    else => if person.may_change { <PersonButtons person={person}/> }
  }
}

view PersonButtons(person: Person) {
  live verb = if person.is_disabled { "Enable" } else { "Disable" }

  <div class="row">
    for role in Role.all if role != person.role {
      <button
        class="small"
        aria-label="Make {person.email} {role.name}"
        on.click={await Server.people.set_role(person.id, role)}
      >
        "Make {role.name}"
      </button>
    }
    <button
      class="small ghost"
      aria-label="{@verb} {person.email}"
      on.click={await Server.people.set_disabled(person.id, not person.is_disabled)}
    >
      {@verb}
    </button>
    if person.is_invited {
      <button
        class="small ghost"
        aria-label="Delete {person.email}"
        on.click={await Server.people.withdraw(person.id)}
      >
        "Delete"
      </button>
    }
  </div>
}
