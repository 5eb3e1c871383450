// A lane for each offer, on the same days as the cash chart: when it can be done, when it will be,
// and the wait for its fee.
import ../adviser
import ../rules/cash { Payment }
import ../rules/entries { Offer }
import ../state
import ../words
import ./scale { across }

pub view Timeline() {
  <div class="timeline">
    for offer in state.books.offers { <Lane offer={offer}/> }
    if not state.problem.payments.is_empty() { <BillLane/> }
    if not state.books.offers.is_empty() { <Legend/> }
  </div>
}

view Lane(offer: Offer) {
  live job = state.books.job_for(offer)
  live payments = @job.payments().filter(it => it.day >= 0).sorted_by(it => it.day)
  live daily = state.plan.time_by_day(offer.id)
  live day_count = state.plan.days.size

  <div
    class="lane ink-{words.ink(offer.id)}"
    class.declined={@daily.is_empty()}
    on.pointerenter={adviser.consider(offer.id)}
    on.pointerleave={adviser.consider(none)}
  >
    <span class="name">{offer.name}</span>
    <div class="track">
      <Stretch class="window" from={@job.start} to={@job.deadline + 1}/>
      for day, time in @daily key day {
        if time > 0 { <Stretch class="work" from={day} to={day + 1}/> }
      }
      <Stretch class="wait" from={@job.deadline + 1} to={@payments.last()?.day else 0}/>
      for i, payment in @payments key i {
        left = across(payment.day, @day_count)
        <span class="payday" style.left="{left}%" data-tip="Pays {words.date(payment.day)}"></span>
        if not @job.is_split() {
          <span class="amount" class.before={left > 78.0} style.left="{left}%">
            {words.money(payment.cents)}
          </span>
        }
      }
    </div>

    // Several amounts beside their marks would overlap, so each goes below its own.
    if @job.is_split() {
      <ul class="payments">
        for i, payment in @payments key i { <PaymentLabel payment={payment}/> }
      </ul>
    }
  </div>
}

// The style sheet places this by its mark's position and the length of its longer line.
view PaymentLabel(payment: Payment) {
  amount = words.money(payment.cents)
  day = "on {words.date(payment.day)}"

  <li
    style.--mark="{across(payment.day, state.plan.days.size)}"
    style.--letters="{max(amount.char_count(), day.char_count())}"
  >
    <strong>{amount}</strong> " {day}"
  </li>
}

// Covers the days from `from` until just before `to`, apart from any that are past.
view Stretch(from: Int, to: Int, ...span) {
  first = max(0, from)
  day_count = state.plan.days.size
  if first < to {
    <span
      style.left="{across(first, day_count)}%"
      style.width="{across(to - first, day_count)}%"
      ...
    ></span>
  }
}

view BillLane() {
  <div class="lane">
    <span class="name">"Bills and invoices"</span>
    <div class="track">
      for bill in state.books.bills {
        for payment in state.books.payments_of(bill) key payment.day {
          <span
            class="bill"
            class.income={bill.is_income}
            style.left="{across(payment.day, state.plan.days.size)}%"
            data-tip="{bill.name}: {words.money(bill.amount.units)} on {words.date(payment.day)}"
          ></span>
        }
      }
    </div>
  </div>
}

view Legend() {
  <p class="legend" aria-hidden="true">
    <span><i class="window"></i>"Start to deadline"</span>
    <span><i class="work"></i>"Days worked"</span>
    <span><i class="wait"></i>"Waiting"</span>
    <span><i class="payday"></i>"Paid"</span>
    <span class="declined"><i class="window"></i>"Declined"</span>
  </p>
}
