// The answer in a sentence, and the figures behind it.
import locale
import ../state
import ../words

pub view Summary() {
  live taken = state.plan.schedule.jobs()
  live fees = @taken.sum(job => job.fee)
  live time = @taken.sum(job => job.time)
  live last_payday = @taken.flat_map(job => job.payments()).map(payment => payment.day).max()
  live lowest = state.plan.days[state.lowest_day].balance

  <section class="summary" aria-label="Summary">
    <div class="verdict" role="status">
      <h2>{headline(@taken.size, state.books.offers.size)}</h2>
      <BrokenPromises/>
      <CashVerdict/>
      if state.books.lateness > 0 { <p>{words.lateness(state.books.lateness)}</p> }
    </div>
    <dl>
      <Figure label="Fees" value={words.money(@fees)}>
        if @last_payday is some(day) { "all in by {words.date(day)}" }
      </Figure>
      <Figure label="Work" value={words.hours(@time)}>
        if @time > 0 { "at {words.rate(@fees, @time)}" }
      </Figure>
      <Figure label="Lowest cash" value={words.money(@lowest)}>
        "on {words.date(state.lowest_day)}"
      </Figure>
    </dl>
  </section>
}

fn headline(taken: Size, offered: Size) -> Text {
  match (taken, offered) {
    (_, 0) => "No offers to weigh yet."
    (0, 1) => "Decline this offer."
    (1, 1) => "Take this offer."
    (0, _) => "Take none of these offers."
    _ if taken == offered => "Take every offer."
    else => "Take {taken} of your {offered} offers."
  }
}

view BrokenPromises() {
  broken = state.books.offers.filter(it => it.is_pinned and not state.plan.takes(it.id))

  if not broken.is_empty() {
    names = locale.list(broken.map(it => it.name))
    <p class="short">"You've promised more than fits, so this plan leaves out {names}."</p>
  }
}

view CashVerdict() {
  floor = words.money(state.problem.floor)

  if state.dips.first() is some(first) and state.dips.max_by(dip => dip.shortfall) is some(worst) {
    extent = "first on {words.date(first.first)}, and by as much as {words.money(worst.shortfall)}"
    lasting = state.plan.lasting_shortfall()
    <p class="short">
      if lasting > 0 {
        "You're below your {floor} floor {extent}. "
        "Once everything is paid, you're still {words.money(lasting)} short."
      } else {
        days = words.days(state.plan.days.count(day => day.shortfall > 0))
        "You're below your {floor} floor on {days}, {extent}."
      }
    </p>
  } else {
    <p>"Your cash never drops below your {floor} floor."</p>
  }
}

view Figure(label: Str, value: Str, children: view()) {
  <div>
    <dt>{label}</dt>
    <dd class="figure">{value}</dd>
    <dd class="detail">children()</dd>
  </div>
}
