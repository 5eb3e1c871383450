// Says what moving the plan on to today takes for granted, and lets her put that right.
import locale
import time { Date }
import widgets/dialog
import ../rules/books { Books }
import ../rules/catch_up { catch_up, suggested_cash }
import ../rules/entries { Cash, Number }
import ../rules/forms { check_cash, read_hours_left }
import ../rules/listing { ListedOffer, ListedPayment, Listing }
import ../rules/marks { Marks, key_of }
import ../state
import ../words

pub view CatchUpDialog(today: Date, on.close) {
  var opened_on = today
  var has_date_changed = false

  // By job id. A job that she hasn't answered for goes by the plan.
  var typed_hours = Map<Int, Number?>()

  // A mark redraws each row that shares its var, and there can be over a thousand past payments.
  var past_marks = Marks {}
  var coming_marks = Marks {}

  live marks = @past_marks.plus(@coming_marks)
  live said = Map.of_pairs(@typed_hours.filter_map((id, typed) => (id, try read_hours_left(typed))))
  live listing = Listing(state.books, state.plan, today, said: @said)
  live pinned = @listing.pinned_jobs()
  live supposed = @listing.payments.filter(it => it.is_supposed)
  live to_come = @listing.payments.filter(it => not it.is_supposed)
  live suggested = Number.units(suggested_cash(@listing, @marks))

  var typed_cash: Number? = @suggested
  var has_typed = false
  var mistake: Text? = none

  // That changes with her answers, and if another tab changes the books while this is open.
  task suggest_cash {
    run while not @has_typed
    restart on @suggested

    @typed_cash = @suggested
  }

  task notice_the_date {
    restart on today

    if today != @opened_on { @has_date_changed = true }
  }

  fn save() {
    // In a handler, `today` is the date that was last drawn.
    if state.check_the_date() != today { return }
    for job in @pinned.map(it => it.offer) {
      if @typed_hours.has(job.id) and not @said.has(job.id) {
        @mistake = "{job.name}: Enter the hours left, from 0 to 10,000."
        return
      }
    }

    after = Books { ..catch_up(@listing, @marks), cash: check_cash(@typed_cash) } catch refusal {
      @mistake = refusal.message
      return
    }

    state.replace_books(after)
    on.close()
  }

  <dialog.Dialog aria-label="Catch up to today" on.close={on.close()}>
    // If a press shows her a new date, neither a held key nor a double click may go on to save it.
    <form on.submit={save()} on.keydown.enter={if event.repeat { event.prevent_default() }}>
      <h2>"Catch up to today, {date_text(today)}"</h2>
      if @has_date_changed {
        <NewDate today={today} come_due={@supposed.filter(it => it.due >= @opened_on)}/>
      }
      <p>
        "This supposes that bills and invoices were paid on time, and that your pinned jobs had"
        " their planned hours and payments. If not, or if a client has paid early, say so below. If"
        " you've started a job that isn't pinned, or it has paid you, pin it first."
        if state.books.lateness > 0 { " {words.lateness(state.books.lateness)}" }
      </p>
      if not @pinned.is_empty() {
        <section>
          <h3>"Your pinned jobs"</h3>
          <ul class="jobs">
            for job in @pinned key job.offer.id {
              <JobRow job={job} marks={@marks} typed_hours={edit @typed_hours}/>
            }
          </ul>
        </section>
      }
      <Payments
        title="Paid to you"
        class="receipts"
        payments={@supposed.filter(it => it.is_income())}
      >
        view fields(payment) { <MarkFields payment={payment} marks={edit @past_marks}/> }
      </Payments>
      <Payments title="Still to come" class="to-come" payments={@to_come}>
        view fields(payment) {
          <MarkFields payment={payment} marks={edit @coming_marks}/>
        }
      </Payments>
      <Payments
        title="Bills that you paid"
        class="bills"
        payments={@supposed.filter(it => not it.is_income())}
      >
        view fields(payment) { <MarkFields payment={payment} marks={edit @past_marks}/> }
      </Payments>
      <label>
        "Cash as today begins"
        <input value={edit @typed_cash} on.input={@has_typed = true}/>
      </label>
      <p class="difference" role="status">
        if @has_typed { {difference(@typed_cash, @suggested)} }
      </p>
      if @mistake is some(message) { <p class="alert danger" role="alert">{message}</p> }
      <footer>
        <button type="button" on.click={on.close()}>"Cancel"</button>
        <button class="primary" on.click={if event.click_count > 1 { event.prevent_default() }}>
          "Plan from today"
        </button>
      </footer>
    </form>
  </dialog.Dialog>
}

view NewDate(today: Date, come_due: [ListedPayment]) {
  titles = come_due.sorted_by(it => it.due).map(it => it.title())

  <p class="alert warning new-date" role="alert">
    "It's now {date_text(today)}. Your answers are kept, but nothing is saved yet. Check them"
    if titles.is_empty() { "." } else { ", and what has come due since: {locale.list(titles)}." }
  </p>
}

view JobRow(job: ListedOffer, marks: Marks, edit typed_hours: Map<Int, Number?>) {
  var typed: Number? = @typed_hours.get(job.offer.id) else Number.units(job.time_left)

  // Another tab may change the plan while this is open.
  task suggest_hours {
    run while not @typed_hours.has(job.offer.id)
    restart on job.time_left

    @typed = Number.units(job.time_left)
  }

  <li>
    <p>"{job.offer.name} {describe(job, marks)}."</p>
    <label>
      "Hours left"
      <input
        inputmode="decimal"
        aria-label="Hours left: {job.offer.name}"
        value={edit @typed}
        on.input={@typed_hours[job.offer.id] = @typed}
      />
    </label>
  </li>
}

view Payments(title: Str, payments: [ListedPayment], fields: view(ListedPayment), ...ul) {
  if not payments.is_empty() {
    <section>
      <h3>{title}</h3>
      <ul ...>
        for payment in payments.sorted_by(it => it.due) key key_of(payment) {
          <li>
            <p>
              "{payment.title()}, {words.money(payment.amount.units)} on {date_text(payment.due)}"
            </p>
            fields(payment)
          </li>
        }
      </ul>
    </section>
  }
}

view MarkFields(payment: ListedPayment, edit marks: Marks) {
  live row = "{payment.title()}, {date_text(payment.due)}"
  live meaning = if payment.is_supposed { "Not paid yet" } else { "Paid already" }

  <label>
    <input
      type="checkbox"
      aria-label="{@meaning}: {@row}"
      checked={@marks.has(payment)}
      on.change={if checked { @marks.mark(payment, state.today) } else { @marks.unmark(payment) }}
    />
    {@meaning}
  </label>
  if payment.is_supposed and @marks.has(payment) {
    label = if payment.is_income() { "Now expected" } else { "Day that you'll pay" }
    <label class="new-day">
      {label}
      <input
        type="date"
        aria-label="{label}: {@row}"
        value={edit @marks.new_days[key_of(payment)]}
      />
    </label>
  }
}

fn date_text(date: Date) -> Text { words.date(state.books.day_of(date)) }

// There's nothing to say of an amount that will be refused.
fn difference(typed: Number?, suggested: Number) -> Text {
  cash = Cash.of(typed else return "") else return ""
  if cash == suggested { return "" }
  amount = words.money((cash.units - suggested.units).abs())
  way = if cash > suggested { "more" } else { "less" }
  "This is {amount} {way} than the suggested cash of {words.money(suggested.units)}."
}

fn describe(job: ListedOffer, marks: Marks) -> Text {
  if job.time_left > 0 { return "has {words.hours(job.time_left)} left" }
  match job.payments().count(it => not marks.is_paid(it)) {
    0 => "is done and paid"
    1 => "is done, and becomes an unpaid invoice"
    count => "is done, and becomes {count} unpaid invoices"
  }
}
