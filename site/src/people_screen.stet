// The list of accounts, which a secretary reads and an admin changes. For anyone else the query is
// refused, and they get the error page.
import icons { Icon }
import extra/data_table
import widgets/menus
import widgets/toasts
import ../../src/account
import ../../src/people { Person }
import ../../src/roles { Role }
import ./layout { Wide }
import ./parts { Field, FormButtons, FormDialog }

table role_label(role: Role) -> Str {
  :trustee   => "Trustee"
  :secretary => "Secretary"
  :admin     => "Admin"
}

view PeopleScreen() at "/people" in Wide {
  live everyone = await Server.people.list()
  live is_admin = await Server.account.is_admin()
  live columns = [
    data_table.column("name", "Name"),
    data_table.column("email", "Email"),
    data_table.column("role", "Role"),
    data_table.column("access", "Access", has_data: false),
    data_table.actions_column("Change"),
  ]
  live table = data_table.table(@everyone, person => person.id, @columns, default_sort: "name")
  var is_inviting = false

  <title>"Accounts"</title>
  <header>
    <hgroup>
      <h1>"Accounts"</h1>
      <p>
        "An admin invites each trustee, and then links their account to their place on "
        <a href="/trustees">"the roll"</a> "."
      </p>
    </hgroup>
    if @is_admin {
      <button class="primary" on.click={@is_inviting = true}>
        <Icon name={icons.plus}/>"Invite someone"
      </button>
    }
  </header>
  <data_table.DataTable table={@table} label="People with accounts">
    view cell(person, field) {
      match field {
        "role" => "{role_label(person.role)}"
        "access" => <Access person={person}/>
        "actions" => if person.may_change { <PersonMenu person={person}/> }
        else => "{@table.cell_text(person, field)}"
      }
    }
  </data_table.DataTable>
  if @is_inviting {
    <InviteForm on.close={@is_inviting = false}/>
  }
}

view Access(person: Person) {
  if person.is_disabled {
    <span class="status danger">"Disabled"</span>
  } else if person.role is :trustee and not person.is_on_roll {
    <span class="status warning">"Not linked to the roll"</span>
  } else if person.is_invited {
    <span class="status">"Invited"</span>
  } else {
    <span class="status success">"Active"</span>
  }
}

view PersonMenu(person: Person) {
  <menus.Menu class="ghost icon small" aria-label="Change {person.email}">
    view label() { <Icon name={icons.ellipsis}/> }
    for role in Role.all.filter(it => it != person.role) key role {
      <menus.MenuItem on.click={await Server.people.set_role(person.id, role)}>
        "Make {role.name}"
      </menus.MenuItem>
    }
    <menus.MenuItem on.click={await Server.people.set_disabled(person.id, not person.is_disabled)}>
      if person.is_disabled { "Enable" } else { "Disable" }
    </menus.MenuItem>
    if person.is_invited {
      <menus.MenuItem on.click={await Server.people.withdraw(person.id)}>
        "Withdraw the invitation"
      </menus.MenuItem>
    }
  </menus.Menu>
}

view InviteForm(on.close) {
  <FormDialog title="A new account" on.close={on.close()}>
    <form
      on.submit={
        await Server.people.invite(form)
        form.reset()
        toasts.show("The invitation is on its way.", kind: :success)
        await on.close()
      }
    >
      <Field label="Their name" name="name" required autocomplete="off"/>
      <Field label="Their email" name="email" type="email" required autocomplete="off"/>
      <label>
        "Their role"
        <select name="role">
          for role in Role.all {
            <option value={role}>{role_label(role)}</option>
          }
        </select>
      </label>
      <p class="muted">"An admin can demote or disable any other admin, including you."</p>
      <footer><FormButtons submit="Invite" on.cancel={on.close()}/></footer>
    </form>
  </FormDialog>
}
