// The chart's figures as a table, with a row for each day on which money moves.
import fields
import time { Date }
import extra/data_table
import ../state
import ../words

data Movement { name: Text, cents: Int }
Movement is fields.Fields

data StatementRow { date: Date, movements: List<Movement>, balance: Int, shortfall: Int }
StatementRow is fields.Fields

fn statement() -> List<StatementRow> {
  var by_day = Map<Int, List<Movement>>()
  for job in state.plan.schedule.jobs() {
    for payment in job.payments() {
      movement = Movement { name: words.name(job.id), cents: payment.cents }
      by_day.get_or_insert(payment.day, []).push(movement)
    }
  }

  for bill in state.books.bills {
    for payment in state.books.payments_of(bill) {
      by_day.get_or_insert(payment.day, []).push(Movement { name: bill.name, cents: payment.cents })
    }
  }

  by_day.map((day, movements) => {
    cash = state.plan.days[day]
    StatementRow {
      date: state.books.date_of(day),
      movements,
      balance: cash.balance,
      shortfall: cash.shortfall,
    }
  })
}

pub view StatementPanel() {
  live columns = [
    data_table.column("date", "Day", width: 120),
    data_table.column("what", "In and out", width: 260, cell_class: "wrap", has_data: false),
    data_table.column("balance", "Ends with"),
    data_table.column("shortfall", "Below floor by"),
  ]
  live table = data_table.table(
    statement(),
    row => "{row.date}",
    @columns,
    default_sort: "date",
    is_paged: false,
  )

  <data_table.Table table={@table} label="Statement" empty="No money is due to come in or go out.">
    view cell(row, field) {
      match field {
        "date" => "{words.date(state.books.day_of(row.date))}"
        "what" => for i, movement in row.movements key i {
          <div>
            "{movement.name} "
            <strong class.success={movement.cents > 0}>{words.signed_money(movement.cents)}</strong>
          </div>
        }
        "balance" => "{words.money(row.balance)}"
        else => if row.shortfall > 0 {
          <strong class="danger">{words.money(row.shortfall)}</strong>
        } else {
          "–"
        }
      }
    }
  </data_table.Table>
}
