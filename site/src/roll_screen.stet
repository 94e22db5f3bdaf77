// The roll of trustees, past and present.
import icons { Icon }
import extra/data_table
import ../../share/calendar { day_text }
import ../../src/roll { Listed }
import ./layout { Wide }
import ./trustee_forms { NewTrustee, TrusteeEditor }

view RollScreen() at "/trustees" in Wide {
  live listing = await Server.roll.list()
  live columns = [
    data_table.column("details.term.name", "Name"),
    data_table.column("service", "Status"),
    data_table.column("details.term.first_day", "From"),
    data_table.column("details.term.last_day", "Until"),
    data_table.column("account_name", "Signs in as"),
    data_table.actions_column("Edit"),
  ]
  live table =
    data_table.table(@listing.trustees, trustee => trustee.id, @columns, default_sort: "service")
  var is_adding = false
  var editing_id: Text? = none

  <title>"Trustees"</title>
  <header>
    <hgroup>
      <h1>"Roll of trustees"</h1>
      <p>"A meeting's board is everyone whose term includes its date."</p>
    </hgroup>
    if @listing.may_edit {
      <button class="primary" on.click={@is_adding = true}>
        <Icon name={icons.plus}/>"Add a trustee"
      </button>
    }
  </header>
  <data_table.DataTable table={@table} label="The roll" empty="Nobody is on the roll yet.">
    view cell(trustee, field) {
      if field != "actions" {
        <TrusteeCell trustee={trustee} field={field}/>
      } else if @listing.may_edit {
        <button
          class="ghost icon small"
          aria-label="Edit {trustee.details.term.name}"
          on.click={@editing_id = trustee.id}
        >
          <Icon name={icons.pencil}/>
        </button>
      }
    }
  </data_table.DataTable>
  if @is_adding { <NewTrustee on.close={@is_adding = false}/> }
  if @listing.trustees.first_where(it => it.id == @editing_id) is some(trustee) {
    <TrusteeEditor trustee={trustee} on.close={@editing_id = none}/>
  }
}

view TrusteeCell(trustee: Listed, field: Str) {
  term = trustee.details.term

  match field {
    "details.term.name" => <strong>{term.name}</strong>
    "details.term.first_day" => "{day_text(term.first_day)}"
    "details.term.last_day" => if term.last_day is some(last_day) { {day_text(last_day)} }
    "service" => match trustee.service {
      :serving => <span class="status success">"Serving"</span>
      :incoming => <span class="status warning">"Incoming"</span>
      :former => <span class="status">"Former"</span>
    }
    else => if trustee.account_name is some(name) {
      {name}
    } else {
      <span class="muted">"No account"</span>
    }
  }
}
