// The forms that add a trustee to the roll, and change or remove one.
import calls
import editing { Draft }
import widgets/dialog
import ../../src/account
import ../../src/people
import ../../src/roll { Details, Listed }
import ./parts { Field, FormButtons, FormDialog }

pub view NewTrustee(on.close) {
  var draft = Draft<Details>.blank()

  <FormDialog title="A new trustee" on.close={on.close()}>
    <form
      edits={edit @draft}
      key={1}
      on.submit={
        _ = await Server.roll.add(form)
        await on.close()
      }
    >
      <TrusteeFields details={edit @draft}/>
      <footer><FormButtons on.cancel={on.close()}/></footer>
    </form>
  </FormDialog>
}

pub view TrusteeEditor(trustee: Listed, on.close) {
  var draft = Draft.of(trustee.details)
  live decision = calls.deciding_on(trustee.details)

  fn remove() {
    question = "Remove {trustee.details.term.name} from the roll?"
    detail = "If they have stepped down, give them a last day instead."
    if await dialog.confirm(question, detail, accept: "Remove", is_destructive: true) {
      await Server.roll.remove(trustee.id, @decision.seen)
    }
  }

  <FormDialog title={trustee.details.term.name} on.close={on.close()}>
    <form
      edits={edit @draft}
      key={trustee.id}
      on.submit={
        await Server.roll.update(trustee.id, form)
        await on.close()
      }
    >
      <TrusteeFields details={edit @draft}/>
      <footer>
        <button type="button" class="ghost danger" on.click={await remove()}>
          "Remove from the roll"
        </button>
        <FormButtons on.cancel={on.close()}/>
      </footer>
    </form>
  </FormDialog>
}

view TrusteeFields(edit details: Draft<Details>) {
  live accounts = Server.people.list()
  live is_admin = Server.account.is_admin()

  <Field label="Full name" value={edit @details.term.name} required autocomplete="off"/>
  <div class="field-row">
    <Field label="First day in office" type="date" value={edit @details.term.first_day} required/>
    <Field label="Last day in office" type="date" value={edit @details.term.last_day}/>
  </div>
  if @is_admin == false {
    <p class="muted">"Only an admin can link or unlink their account."</p>
  } else if @is_admin == true and @accounts is some(accounts) {
    <label>
      "Account"
      <select value={edit @details.account_id}>
        <option value="">"They don't sign in"</option>
        for person in accounts {
          <option value={person.id}>"{person.name} ({person.email})"</option>
        }
      </select>
      <small>"During their term, this account can read closed business and approve minutes."</small>
    </label>
  }
}
