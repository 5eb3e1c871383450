// Where she enters her cash, her floor, how late her clients pay, her bills and what she's owed.
import fields
import icons { Icon }
import extra/data_table
import widgets/toasts
import ../rules/entries { Bill, Cash, Currency, Number }
import ../rules/forms { BillForm, check_cash, check_lateness }
import ../state
import ../words
import ./bill_dialog { BillDialog }

pub view BillsPanel() {
  var editing: BillForm? = none

  fn add(is_income: Bool) { @editing = BillForm { id: state.new_id(), is_income } }

  fn open(id: Int) { @editing = state.books.bill(id).map(it => BillForm.of(it)) }

  <div class="stack">
    <CashFields/>
    <div class="row">
      <h3>"Bills and invoices"</h3>
      <button class="small end" on.click={add(false)}><Icon name={icons.plus}/>"Add a bill"</button>
      <button class="small" on.click={add(true)}>
        <Icon name={icons.plus}/>"Add money you're owed"
      </button>
    </div>
    <BillTable on.edit={open(value)}/>
    if @editing is some(entered) {
      <BillDialog opened_with={entered} on.close={@editing = none}/>
    }
  </div>
}

view CashFields() {
  cash: Number = state.books.cash
  floor: Number = state.books.floor

  <div class="cash-fields">
    <label>
      "Cash as {words.date(0)} begins"
      <input
        value={cash}
        on.change={if in_range(value) is some(sum) { state.change(books => books.cash = sum) }}
      />
    </label>
    <label>
      "Floor to stay above"
      <input
        value={floor}
        on.change={if in_range(value) is some(sum) { state.change(books => books.floor = sum) }}
      />
    </label>
    <label>
      "Days that clients pay late"

      // The field holds text, so that a word or a blank is told the range too.
      <input inputmode="numeric" value="{state.books.lateness}" on.change={set_lateness(value)}/>
    </label>
    <label>
      "Currency"
      <select
        value={state.books.currency}
        on.change={state.change(books => books.currency = value)}
      >
        for currency in Currency.all { <option value={currency.name}>{currency.code}</option> }
      </select>
    </label>
  </div>
}

fn in_range(typed: Number) -> Cash? {
  check_cash(typed) catch refusal {
    toasts.show(refusal.message, kind: :warning)
    return none
  }
}

fn set_lateness(typed: Str) {
  days = check_lateness(typed) catch refusal {
    toasts.show(refusal.message, kind: :warning)
    return
  }

  state.change(books => books.set_lateness(days))
}

data BillRow { id: Int, name: Text, next_day: Int, times: Int, cents: Int }
BillRow is fields.Fields

fn row_for(bill: Bill) -> BillRow? {
  payments = state.books.payments_of(bill)
  next = try payments.first()
  BillRow {
    id: bill.id,
    name: bill.name,
    next_day: next.day,
    times: payments.size,
    cents: next.cents,
  }
}

view BillTable(on.edit: Int) {
  live columns = [
    data_table.column("name", "What", cell_class: "wrap"),
    data_table.column("next_day", "Next due"),
    data_table.column("times", "How often"),
    data_table.column("cents", "Amount"),
    data_table.actions_column("Edit"),
  ]
  live rows = state.books.bills.filter_map(bill => row_for(bill))
  live table =
    data_table.table(@rows, row => "{row.id}", @columns, default_sort: "next_day", is_paged: false)

  <data_table.Table
    table={@table}
    label="Bills and invoices"
    empty="No bills yet. Add your rent, and anything else that's coming."
  >
    view cell(row, field) {
      match field {
        "name" => "{row.name}"
        "next_day" => "{words.date(row.next_day)}"
        "times" => if row.times == 1 { "Once" } else { "Monthly, {row.times} times" }
        "cents" => "{words.signed_money(row.cents)}"
        else => <button
          class="small ghost icon"
          aria-label="Edit {row.name}"
          on.click={on.edit(row.id)}
        >
          <Icon name={icons.pencil}/>
        </button>
      }
    }
  </data_table.Table>
}
