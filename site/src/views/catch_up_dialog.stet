// Says what moving the plan on to today takes for granted, and asks what cash she really has.
import widgets/dialog
import ../rules/books { Books }
import ../rules/catch_up { Progress }
import ../rules/entries { Number }
import ../rules/forms { check_balance }
import ../state
import ../words

pub view CatchUpDialog(on.close) {
  live caught_up = catch_up.catch_up(state.books, state.plan, state.today)

  var typed_cash: Number? = Number.units(@caught_up.expected_cash)
  var has_typed = false
  var mistake: Text? = none

  // Another tab may change the books while this is open.
  task suggest_cash {
    run while not @has_typed
    restart on @caught_up.expected_cash

    @typed_cash = Number.units(@caught_up.expected_cash)
  }

  fn save() {
    cash = check_balance(@typed_cash) catch refusal {
      @mistake = refusal.message
      return
    }

    state.replace_books(Books { ..@caught_up.books, cash })
    on.close()
  }

  <dialog.Dialog aria-label="Catch up to today" on.close={on.close()}>
    <form on.submit={save()}>
      <h2>"Catch up to today"</h2>
      <p>
        "This supposes that bills and invoices were paid on time, and that you did the planned hours"
        " of your pinned jobs. If you've started a job that isn't pinned, pin it first."
      </p>
      if not @caught_up.progress.is_empty() {
        <ul>
          for i, (name, progress) in @caught_up.progress key i {
            <li>"{name} {describe(progress)}."</li>
          }
        </ul>
      }
      <label>
        "Cash as today begins"
        <input value={edit @typed_cash} on.input={@has_typed = true}/>
      </label>
      if @mistake is some(message) { <p class="alert danger" role="alert">{message}</p> }
      <footer>
        <button type="button" on.click={on.close()}>"Cancel"</button>
        <button class="primary">"Plan from today"</button>
      </footer>
    </form>
  </dialog.Dialog>
}

fn describe(progress: Progress) -> Text {
  match progress {
    :underway(time_left) => "has {words.hours(time_left)} left"
    :awaiting_payment => "is done, and becomes an unpaid invoice"
    :paid => "is done and paid"
  }
}
