// Withdrawing a decision's wording from public view, and the board's record of that.
import locale
import widgets/dialog
import ../../share/calendar { board_zone }
import ../../src/book { Prose }
import ../../src/register { Withdrawn }
import ../../src/withdrawal
import ./parts { FormButtons, FormDialog }

pub view WithdrawalNotice(withdrawn: Withdrawn) {
  at = locale.date_time(withdrawn.at, date_style: :long, zone: board_zone)

  <div class="alert">
    <p class="withdrawal">
      "{withdrawn.name} withdrew this wording from public view on {at}: “{withdrawn.reason}”"
    </p>
  </div>
}

pub view WithdrawButton(number: Int) {
  var is_explaining = false

  fn withdraw(reason: Prose) {
    question = "Withdraw the wording of decision {number}?"
    if await dialog.confirm(
      question,
      "This can't be undone.",
      accept: "Withdraw",
      is_destructive: true,
    ) {
      await Server.withdrawal.add(number, reason)
    }
  }

  <button class="ghost danger end screen-only" on.click={@is_explaining = true}>
    "Withdraw the wording"
  </button>
  if @is_explaining {
    <FormDialog title="Withdraw wording that shouldn't be public" on.close={@is_explaining = false}>
      <form on.submit={await withdraw(form)}>
        <p class="muted">
          "Visitors will see this decision as closed business. The board will still read it, with your name and your reason. Its minutes and its standing won't change."
        </p>
        <label>"Why is it being withdrawn?" <textarea name="reason" required></textarea></label>
        <footer><FormButtons submit="Continue" on.cancel={@is_explaining = false}/></footer>
      </form>
    </FormDialog>
  }
}
