import ../rules/forms { BillForm }
import ../state
import ./form_dialog { FormDialog, outdated_form }

pub view BillDialog(opened_with: BillForm, on.close) {
  var entered = opened_with
  var opened_on = state.books.bill(opened_with.id)
  var mistake: Text? = none

  fn save() {
    bill = @entered.to_bill(state.books.first_day, state.books.lateness) catch refusal {
      @mistake = refusal.message
      return
    }

    original = @opened_on
    saving = state.change(books => books.save_bill(bill, original))
    if saving == :saved { on.close() } else { @mistake = outdated_form }
  }

  fn remove() {
    id = opened_with.id
    state.change(books => books.bills.retain(it => it.id != id))
    on.close()
  }

  <FormDialog
    noun={if opened_with.is_income { "unpaid invoice" } else { "bill" }}
    is_new={@opened_on is none}
    mistake={@mistake}
    on.save={save()}
    on.remove={remove()}
    on.close={on.close()}
  >
    <label>"Name" <input autofocus value={edit @entered.name}/></label>
    <label>"Amount each time" <input inputmode="decimal" value={edit @entered.amount}/></label>
    <label>"First due" <input type="date" value={edit @entered.due}/></label>
    <label>"Months in a row" <input inputmode="numeric" value={edit @entered.months}/></label>
  </FormDialog>
}
