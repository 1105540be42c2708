// The seniors' list of accounts. For anyone else the query is refused, and they get the error page.
import icons { Icon }
import extra/data_table
import widgets/dialog
import widgets/menus
import widgets/toasts
import ../../src/people { Person }
import ../../src/roles { Role }
import ./layout { Field, Shell }
import ../../src/account

const roles_to_give: List<Role> = [:trainee, :senior, :admin]

view PeopleScreen() at "/people" in Shell {
  live everyone = await Server.people.list()
  live me = await Server.account.me()
  live newcomers = @everyone.filter(is_waiting)
  var is_inviting = false

  <title>"People"</title>
  <header>
    <hgroup>
      <h1>"People"</h1>
      <p>"A trainee joins the back of every line on the day that they're let in or invited."</p>
    </hgroup>
    <button class="primary" on.click={@is_inviting = true}>
      <Icon name={icons.user_plus}/>
      "Invite someone"
    </button>
  </header>
  if not @newcomers.is_empty() {
    <section>
      <h2>"Waiting to be let in"</h2>
      <ul class="list">
        for person in @newcomers { <NewcomerRow person={person}/> }
      </ul>
    </section>
  }
  <AccountTable accounts={@everyone.filter(it => not is_waiting(it))} is_admin={@me.is_admin}/>
  if @is_inviting {
    <InviteDialog is_admin={@me.is_admin} on.close={@is_inviting = false}/>
  }
}

fn is_waiting(person: Person) -> Bool { person.role is :newcomer and not person.is_disabled }

view NewcomerRow(person: Person) {
  <li class="newcomer" tabindex="-1">
    <div>{person.name} <small>{person.email}</small></div>
    <button aria-label="Let {person.name} in" on.click={await Server.people.let_in(person.id)}>
      "Let in as a trainee"
    </button>
    <button
      class="ghost"
      aria-label="Turn {person.name} away"
      on.click={await Server.people.turn_away(person.id)}
    >
      "Turn away"
    </button>
  </li>
}

view AccountTable(accounts: List<Person>, is_admin: Bool) {
  live columns = [
    data_table.column("name", "Name"),
    data_table.column("email", "Email"),
    data_table.column("role", "Role"),
    data_table.actions_column("Actions"),
  ]
  live table =
    data_table.table(accounts, person => person.id, @columns, default_sort: "name", is_paged: false)

  <data_table.Table table={@table} label="Accounts">
    view cell(person, field) {
      match field {
        "role" => <RoleBadges person={person}/>
        "actions" => if person.may_change { <PersonMenu person={person} is_admin={is_admin}/> }
        else => <span class="whole">{@table.cell_text(person, field)}</span>
      }
    }
  </data_table.Table>
}

view RoleBadges(person: Person) {
  <span class="row">
    <span class="badge">{person.role.name}</span>
    if person.is_invited { <span class="badge warning">"invited"</span> }
    if person.is_disabled { <span class="badge danger">"disabled"</span> }
  </span>
}

view PersonMenu(person: Person, is_admin: Bool) {
  // A place that's given up may go to someone else at once, so this can't always be undone.
  fn may_end_training() -> Bool {
    if person.role is not :trainee or person.is_disabled { return true }
    await dialog.confirm(
      "Take {person.name} out of training?",
      detail: "They leave the lines, and give up any places on coming jobs. Their logbook is kept.",
      accept: "Take them out",
    )
  }

  action give(id: Text, role: Role) {
    skip if running

    if await may_end_training() { await Server.people.set_role(id, role) }
  }

  action set_disabled(id: Text, is_disabled: Bool) {
    skip if running

    if await may_end_training() { await Server.people.set_disabled(id, is_disabled) }
  }

  <menus.Menu class="ghost icon small" aria-label="Change {person.email}">
    view label() { <Icon name={icons.ellipsis}/> }
    for role in roles_to_give.filter(it => is_admin and it != person.role) key role {
      <menus.MenuItem on.click={give(person.id, role)}>"Make {role.name}"</menus.MenuItem>
    }
    <menus.MenuItem on.click={set_disabled(person.id, not person.is_disabled)}>
      if person.is_disabled { "Enable" } else { "Disable" }
    </menus.MenuItem>
    if person.is_invited {
      <menus.MenuItem on.click={await Server.people.withdraw(person.id)}>
        "Withdraw the invitation"
      </menus.MenuItem>
    }
  </menus.Menu>
}

view InviteDialog(is_admin: Bool, on.close) {
  <dialog.Dialog aria-label="Invite someone" on.close={on.close()}>
    <h2>"Invite someone"</h2>
    <form
      on.submit={
        await Server.people.invite(form)
        toasts.show("The invitation is on its way.", kind: :success)
        on.close()
      }
    >
      <Field label="Their name" name="name" required autocomplete="off"/>
      <Field label="Their email" name="email" type="email" required autocomplete="off"/>
      <label>
        "Their role"
        <select name="role">
          for role in roles_to_give.filter(it => is_admin or it is :trainee) key role {
            <option value={role}>{role.name}</option>
          }
        </select>
      </label>
      if is_admin {
        <p class="muted">"An admin can demote or disable any other admin, including you."</p>
      }
      <footer>
        <button class="primary">"Invite"</button>
        <button type="button" on.click={on.close()}>"Cancel"</button>
      </footer>
    </form>
  </dialog.Dialog>
}
