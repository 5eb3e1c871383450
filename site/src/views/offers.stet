// The offers, each with the plan's answer. They stay in the order that they were entered, so that a
// card doesn't jump away when it's pinned.
import icons { Icon }
import ../rules/entries { Offer }
import ../rules/forms { OfferForm }
import ../rules/job { Job }
import ../rules/problem { max_jobs }
import ../state
import ../words
import ./counteroffer { Counteroffer }
import ./offer_dialog { OfferDialog, too_many_offers }
import ../adviser

pub view Offers() {
  var editing: OfferForm? = none

  live is_full = state.books.offers.size == max_jobs

  fn add() {
    @editing = OfferForm { id: state.new_id(), start: state.check_the_date() }
  }

  <section class="offers" aria-label="Offers" tabindex="-1">
    <header>
      <h2>"Offers"</h2>
      <button class="primary" disabled={@is_full} on.click={add()}>
        <Icon name={icons.plus}/>"Add an offer"
      </button>
    </header>
    if @is_full { <p class="muted">{too_many_offers}</p> }
    if state.books.offers.is_empty() { <FirstSteps/> }
    for offer in state.books.offers {
      <OfferCard offer={offer} on.edit={@editing = OfferForm.of(offer)}/>
    }
    if @editing is some(entered) {
      <OfferDialog opened_with={entered} on.close={@editing = none}/>
    }
  </section>
}

view FirstSteps() {
  <ol class="first-steps">
    <li>
      "Under "
      <strong>"Bills"</strong>
      ", enter your cash, the least that you want to keep, and what's coming due."
    </li>
    <li>"Under " <strong>"Hours"</strong> ", say how long you can work each day."</li>
    <li>"Add each offer here, and the page will choose which to take."</li>
  </ol>
}

view OfferCard(offer: Offer, on.edit) {
  live job = state.books.job_for(offer)
  live is_taken = state.plan.takes(offer.id)

  <article
    class="offer ink-{words.ink(offer.id)}"
    class.declined={not @is_taken}
    aria-label={offer.name}
    on.pointerenter={adviser.consider(offer.id)}
    on.pointerleave={adviser.consider(none)}
    on.focusin={adviser.consider(offer.id)}
    on.focusout={adviser.consider(none)}
  >
    <div class="title">
      <h3>{offer.name}</h3>
      <span class="answer" class.broken={offer.is_pinned and not @is_taken}>
        {answer(@is_taken, offer.is_pinned)}
      </span>
      <strong class="fee">{words.money(@job.fee)}</strong>
    </div>
    <div class="details">
      <div class="facts">
        <p>
          "{words.hours(@job.time)} at {words.rate(@job.fee, @job.time)}, "
          {words.dates(@job.start, @job.deadline)}
        </p>
        if @job.already_paid > 0 { <p>"Already paid {words.money(@job.already_paid)}"</p> }
        for i, line in payment_lines(@job) key i { <p>{line}</p> }
      </div>
      <button
        class="small ghost icon"
        aria-label="Edit {offer.name}"
        data-tip="Edit"
        on.click={on.edit()}
      >
        <Icon name={icons.pencil}/>
      </button>
      <PinButton offer={offer}/>
    </div>
    if not @is_taken and @job.already_paid > 0 {
      <p class="give-back">
        "You may have to give back the {words.money(@job.already_paid)} that's already paid."
      </p>
    }
    if not @is_taken { <Counteroffer job={@job} name={offer.name}/> }
  </article>
}

// A line for each payment that's still to come, in the order of their agreed days.
fn payment_lines(job: Job) -> List<Text> {
  payday = "{words.date(job.payday)}, {words.delay(job.payday - job.deadline)}"
  if not job.is_split() { return ["Pays {payday}"] }

  var lines = job.parts.map(part => (part.day, "Pays {words.payment(part)}"))
  if job.pays_a_balance() {
    lines.push((job.payday, "Pays the balance of {words.money(job.balance())} on {payday}"))
  }

  lines.sorted_by(line => line.0).map(line => line.1)
}

table answer(is_taken: Bool, is_pinned: Bool) -> Str {
  true  | true  => "Promised"
  true  | false => "Take"
  false | true  => "Promised, but won't fit"
  false | false => "Decline"
}

view PinButton(offer: Offer) {
  // The cards shift as the plan changes, so a double click's second half may land on another offer.
  fn toggle(click_count: Int) {
    (id, is_pinned) = (offer.id, not offer.is_pinned)
    if click_count <= 1 { state.change(books => books.set_pinned(id, is_pinned)) }
  }

  <button
    class="small pin"
    aria-label="Pin {offer.name}"
    aria-pressed={offer.is_pinned}
    on.click={toggle(event.click_count)}
  >
    <Icon name={icons.pin}/>
    if offer.is_pinned { "Pinned" } else { "Pin" }
  </button>
}
