// Why an offer was declined, and what she could ask its client for.
import locale
import ../adviser
import ../rules/advice { Advice }
import ../rules/job { Cents, Job, max_parts }
import ../rules/terms { Term }
import ../state
import ../words

pub view Counteroffer(job: Job, name: Str) {
  live is_current = adviser.is_current(job.id)

  // The cards shift as the plan changes, so a double click's second half may land on another offer.
  fn agree(term: Term, click_count: Int) {
    id = job.id
    if click_count <= 1 { state.change(books => books.agree(id, term)) }
  }

  <div class="advice" aria-busy={not @is_current}>
    if adviser.latest(job.id) is some(advice) {
      <p class="reason">{explain(advice, job)}</p>
      <p class="lead">{lead_in(advice.terms, job)}</p>
      for i, term in advice.terms key i {
        (ask, effect) = describe(term, job)
        <div class="term">
          <p><strong>{ask}</strong> " " <span>{effect}</span></p>
          <button
            class="small"
            aria-label="Apply to {name}: {ask}"
            disabled={not @is_current}
            on.click={agree(term, event.click_count)}
          >
            "Apply"
          </button>
        </div>
      }
    } else {
      <p class="lead">"Working out what would get it in…"</p>
    }
  </div>
}

fn explain(advice: Advice, job: Job) -> Text {
  names = advice.displaced.filter_map(id => state.books.offer(id)?.name)
  swap = if names.is_empty() {
    "It would take up time"
  } else {
    "It would push out {locale.list(names)}"
  }

  cost = if advice.extra_fees > 0 {
    " But you'd earn {words.money(advice.extra_fees)} more, and pinning it would overrule the page."
  } else {
    ""
  }

  match advice.reason {
    :too_little_time(_) if job.deadline < 0 => "Its deadline has passed."
    :too_little_time(free) =>
      "It needs {words.hours(job.time)}, and its days have only {words.hours(free)} free."
    :breaks_a_promise if job.is_pinned => "Your other promises leave too few hours for it."
    :breaks_a_promise => "Your pinned jobs leave too few hours for it."
    :short_sooner(day, cents) =>
      "{swap}, and you'd be {words.money(cents)} below your floor on {words.date(day)}.{cost}"
    :short_by_more => "{swap}, and you'd be further below your floor, or for longer.{cost}"
    :earns_less(cents) => "{swap}, and you'd earn {words.money(cents)} less."
    :earns_the_same => "{swap}, and you'd earn no more."
  }
}

fn lead_in(terms: [Term], job: Job) -> Text {
  if terms.is_empty() {
    // A deposit might help an offer that has no room for one, though never a pinned one.
    if job.parts.size == max_parts and not job.is_pinned {
      return "No new fee, deadline or payment delay alone would get it in, and it has no room for a deposit."
    }

    condition = if job.is_pinned { " without breaking another promise" } else { "" }
    return "No new fee, deadline, payment delay or deposit alone would get it in{condition}."
  }

  these = if terms.size == 1 { "This" } else { "Any one of these" }
  if job.is_pinned or terms.any(term => term is :fee(_)) {
    "{these} would get it in:"
  } else {
    "No fee would get it in. {these} would:"
  }
}

// Returns what to ask for, and how that compares with the offer.
fn describe(term: Term, job: Job) -> (Text, Text) {
  match term {
    :fee(cents) => (
      "A fee of {words.money(cents)}",
      "{words.rate(cents, job.time)}, {words.money(cents - job.fee)} more in all",
    )
    :deadline(day) => ("A deadline of {words.date(day)}", "{words.days(day - job.deadline)} later")
    :delay(days) => (
      "Payment by {words.date(job.deadline + days)}",
      if job.is_split() { "the balance, {words.delay(days)}" } else { words.delay(days) },
    )
    :deposit(cents) => (
      "A deposit of {words.money(cents)}",
      "on {words.date(job.deposit_day())}{share(cents, job.fee)}",
    )
  }
}

// Outdated advice is shown until it's replaced, and by then the fee may be less, or even nothing.
fn share(deposit: Cents, fee: Cents) -> Text {
  if deposit > fee { "" } else { ", {(deposit * 100).ceil_div(fee)}% of the fee" }
}
