// The managers' list of accounts. For anyone else the query is refused, and they get the error
// page.
import editing { Draft }
import fields
import icons { Icon }
import extra/data_table { DataTable }
import widgets/menus
import widgets/toasts
import ../../src/districts { District }
import ../../src/people { Job, Person, Uninvited }
import ./layout { Field, FormButtons, FormDialog, Shell }

data Row { name: Text, email: Text, job: Text, status: Text, person: Person }
Row is fields.Fields

fn row_for(person: Person) -> Row {
  job = match (person.role, person.district) {
    (:manager, _) => "Fleet manager"
    (:engineer, some(district)) => "Engineer, {district.name}"
    (:engineer, none) => "Engineer"
  }

  status = if person.is_disabled {
    "Disabled"
  } else if person.is_invited {
    "Invited"
  } else {
    "Active"
  }

  Row { name: person.name, email: person.email, job, status, person }
}

view PeopleScreen() at "/people" in Shell {
  live everyone = await Server.people.list()
  live all_districts = await Server.districts.list()
  live columns = [
    data_table.column("name", "Name"),
    data_table.column("email", "Email"),
    data_table.column("job", "Job", filter: true),
    data_table.column("status", "Status"),
    data_table.actions_column("Actions"),
  ]
  live table =
    data_table.table(@everyone.map(row_for), row => row.person.id, @columns, default_sort: "name")
  var is_inviting = false
  var renaming: Text? = none
  var uninvited: List<Uninvited> = []

  <title>"People"</title>
  <header>
    <hgroup>
      <h1>"People"</h1>
      <p>"Engineers reserve days for their own district. Managers run the calendar."</p>
    </hgroup>
    <button class="primary" on.click={@is_inviting = true}>"Invite someone"</button>
  </header>
  <DataTable table={@table} label="People">
    view cell(row, field) {
      match field {
        "status" => <span
          class="status"
          class.success={row.status == "Active"}
          class.warning={row.status == "Invited"}
        >
          {row.status}
        </span>
        "actions" => <PersonMenu
          person={row.person}
          all_districts={@all_districts}
          on.rename={@renaming = row.person.id}
          on.change_powers={@uninvited += value}
        />
        else => "{@table.cell_text(row, field)}"
      }
    }
  </DataTable>
  if @is_inviting {
    <InviteDialog all_districts={@all_districts} on.close={@is_inviting = false}/>
  }
  if @everyone.first_where(it => it.id == @renaming) is some(person) {
    <RenameDialog person={person} on.close={@renaming = none}/>
  }
  if not @uninvited.is_empty() {
    <UninvitedDialog people={@uninvited} on.close={@uninvited = []}/>
  }
}

view PersonMenu(
  person: Person,
  all_districts: List<District>,
  on.rename,
  on.change_powers: List<Uninvited>,
) {
  <menus.Menu class="ghost icon small" aria-label="Change {person.email}">
    view label() { <Icon name={icons.ellipsis}/> }
    <menus.MenuItem on.click={on.rename()}>"Rename"</menus.MenuItem>
    if person.may_change {
      <AccountItems
        person={person}
        all_districts={all_districts}
        on.change_powers={await on.change_powers(value)}
      />
    }
  </menus.Menu>
}

// `on.change_powers` follows a new job, a disabling or an enabling, with anyone whose invitation
// went with this person's powers.
view AccountItems(
  person: Person,
  all_districts: List<District>,
  on.change_powers: List<Uninvited>,
) {
  fn set_job(job: Job) {
    uninvited = await Server.people.set_job(person.id, job)
    await on.change_powers(uninvited)
  }

  fn set_disabled(is_disabled: Bool) {
    uninvited = await Server.people.set_disabled(person.id, is_disabled)
    await on.change_powers(uninvited)
  }

  for district in all_districts if person.district?.id != district.id {
    <menus.MenuItem on.click={await set_job(:engineer(district.id))}>
      "Make engineer for {district.name}"
    </menus.MenuItem>
  }
  if person.role is not :manager {
    <menus.MenuItem on.click={await set_job(:manager)}>"Make fleet manager"</menus.MenuItem>
  }
  <menus.MenuItem on.click={await set_disabled(not person.is_disabled)}>
    if person.is_disabled { "Enable account" } else { "Disable account" }
  </menus.MenuItem>
  if person.is_invited {
    <menus.MenuItem on.click={await Server.people.withdraw(person.id)}>
      "Withdraw invitation"
    </menus.MenuItem>
  }
}

view UninvitedDialog(people: List<Uninvited>, on.close) {
  <FormDialog title="Their invitations were withdrawn" on.close={on.close()}>
    <p>
      "These people hadn't accepted, and their links no longer work. You can invite them again."
    </p>
    <ul class="uninvited" tabindex="0" autofocus>
      for person in people { <li>"{person.name} ({person.email})"</li> }
    </ul>
    <footer><button class="primary" on.click={on.close()}>"OK"</button></footer>
  </FormDialog>
}

view RenameDialog(person: Person, on.close) {
  var draft = Draft.of(person.name)

  <FormDialog title="Rename {person.name}" on.close={on.close()}>
    <form
      edits={edit @draft}
      key={person.id}
      on.submit={
        await Server.people.rename(person.id, form)
        await on.close()
      }
    >
      <Field label="Their name" value={edit @draft} required autofocus/>
      <FormButtons submit="Save" on.cancel={on.close()}/>
    </form>
  </FormDialog>
}

view InviteDialog(all_districts: List<District>, on.close) {
  var is_manager = false

  <FormDialog title="Invite someone" on.close={on.close()}>
    <form
      on.submit={
        await Server.people.invite(form)
        toasts.show("The invitation is on its way.", kind: :success)
        await on.close()
      }
    >
      <Field label="Their name" name="name" required autocomplete="off" autofocus/>
      <Field label="Their email" name="email" type="email" required autocomplete="off"/>
      <label>
        "Their job"
        <select name="job" on.change={@is_manager = value == "manager"}>
          <option value="engineer">"District engineer"</option>
          <option value="manager">"Fleet manager"</option>
        </select>
      </label>
      if @is_manager {
        <p class="muted">"A manager can demote or disable any other manager, including you."</p>
      } else {
        <label>
          "Their district"
          <select name="job.engineer" required>
            <option value="">
              if all_districts.is_empty() { "Add a district first" } else { "Choose one" }
            </option>
            for district in all_districts { <option value={district.id}>{district.name}</option> }
          </select>
        </label>
      }
      <FormButtons submit="Send invitation" on.cancel={on.close()}/>
    </form>
  </FormDialog>
}
