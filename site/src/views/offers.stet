// The offers, each with the plan's answer. They stay in the order that they were entered, so that a
// card doesn't jump away when it's pinned.
import icons { Icon }
import ../rules/entries { Offer }
import ../state
import ../words
import ./counteroffer { Counteroffer }
import ../adviser

pub view Offers() {
  <section class="offers" aria-label="Offers" tabindex="-1">
    <header>
      <h2>"Offers"</h2>
    </header>
    for offer in state.books.offers { <OfferCard offer={offer}/> }
  </section>
}

view OfferCard(offer: Offer) {
  live job = offer.as_job(state.books.first_day)
  live is_taken = state.plan.takes(offer.id)

  <article
    class="offer ink-{words.ink(offer.id)}"
    class.declined={not @is_taken}
    aria-label={offer.name}
    on.pointerenter={adviser.consider(offer.id)}
    on.pointerleave={adviser.consider(none)}
    on.focusin={adviser.consider(offer.id)}
    on.focusout={adviser.consider(none)}
  >
    <div class="title">
      <h3>{offer.name}</h3>
      <span class="answer" class.broken={offer.is_pinned and not @is_taken}>
        {answer(@is_taken, offer.is_pinned)}
      </span>
      <strong class="fee">{words.money(@job.fee)}</strong>
    </div>
    <div class="details">
      <div class="facts">
        <p>
          "{words.hours(@job.time)} at {words.rate(@job.fee, @job.time)}, "
          {words.dates(@job.start, @job.deadline)}
        </p>
        <p>"Pays {words.date(@job.payday)}, {words.delay(offer.delay)}"</p>
      </div>
      <PinButton offer={offer}/>
    </div>
    if not @is_taken { <Counteroffer job={@job} name={offer.name}/> }
  </article>
}

table answer(is_taken: Bool, is_pinned: Bool) -> Str {
  true  | true  => "Promised"
  true  | false => "Take"
  false | true  => "Promised, but won't fit"
  false | false => "Decline"
}

view PinButton(offer: Offer) {
  <button
    class="small pin"
    aria-label="Pin {offer.name}"
    aria-pressed={offer.is_pinned}
    on.click={state.change(books => books.set_pinned(offer.id, not offer.is_pinned))}
  >
    <Icon name={icons.pin}/>
    if offer.is_pinned { "Pinned" } else { "Pin" }
  </button>
}
