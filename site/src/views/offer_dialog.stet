import icons { Icon }
import ../rules/forms { Mistake, OfferForm, OverFee }
import ../rules/job { Cents, max_parts }
import ../rules/problem { max_jobs }
import ../state
import ../words
import ./amount_field { AmountField }
import ./form_dialog { FormDialog, outdated_form }

pub const too_many_offers =
  "The page weighs up to {max_jobs} offers at once. Remove one to add another."

pub view OfferDialog(opened_with: OfferForm, on.close) {
  var entered = opened_with
  var opened_on = state.books.offer(opened_with.id)
  var mistake: Text? = none

  fn save() {
    offer = @entered.to_offer(state.books.first_day, state.books.lateness) catch refusal {
      @mistake = match refusal {
        Mistake(it) => it.message
        OverFee(it) => "{over_fee(it.cents)} The balance can't be negative."
      }

      return
    }

    original = @opened_on
    match state.change(books => books.save_offer(offer, original)) {
      :saved => on.close()
      :outdated if state.books.bill(offer.id) is not none =>
        @mistake = "This job is done, and is now an unpaid invoice under Bills."
      :outdated => @mistake = outdated_form
      :too_many => @mistake = too_many_offers
    }
  }

  fn remove() {
    id = opened_with.id
    state.change(books => books.offers.retain(it => it.id != id))
    on.close()
  }

  <FormDialog
    noun="offer"
    is_new={@opened_on is none}
    mistake={@mistake}
    on.save={save()}
    on.remove={remove()}
    on.close={on.close()}
  >
    <label class="whole-row">"Job" <input autofocus value={edit @entered.name}/></label>
    <label>"Hours of work" <input inputmode="decimal" value={edit @entered.hours}/></label>
    <label>"Fee" <input inputmode="decimal" value={edit @entered.fee}/></label>
    <label>"Start" <input type="date" value={edit @entered.start}/></label>
    <label>"Deadline" <input type="date" value={edit @entered.deadline}/></label>
    <label class="whole-row">
      "Days from deadline to payment"
      <input inputmode="numeric" value={edit @entered.delay}/>
    </label>
    <label class="whole-row">
      "Already paid"
      <input inputmode="decimal" value={edit @entered.already_paid}/>
    </label>
    <PartFields entered={edit @entered}/>
    <label class="whole-row">
      <input type="checkbox" checked={edit @entered.is_pinned}/>
      "I've already promised this job"
    </label>
  </FormDialog>
}

view PartFields(edit entered: OfferForm) {
  <div class="parts whole-row" role="group" aria-label="Part payments" tabindex="-1">
    if not @entered.parts.is_empty() { <h3>"Part payments"</h3> }
    for at, _ in @entered.parts key at {
      <div class="part">
        <AmountField
          aria-label="Amount of part payment {at + 1}"
          placeholder="500 or 30%"
          typed={edit @entered.parts[at].amount}
        />
        <input
          type="date"
          aria-label="Date of part payment {at + 1}"
          value={edit @entered.parts[at].due}
        />
        <button
          type="button"
          class="ghost icon"
          aria-label="Remove part payment {at + 1}"
          on.click={if event.click_count <= 1 { _ = @entered.parts.remove(at) }}
        >
          <Icon name={icons.x}/>
        </button>
      </div>
    }
    <button
      type="button"
      class="small"
      disabled={@entered.parts.size >= max_parts}
      on.click={@entered.add_part(state.books.first_day)}
    >
      <Icon name={icons.plus}/>"Add a part payment"
    </button>
    <p class="balance" class.over={(@entered.balance() else 0) < 0} role="status">
      match @entered.balance() {
        none => "Balance: –"
        some(cents) if cents < 0 => "{over_fee(-cents)}"
        some(cents) => "Balance: {words.money(cents)}"
      }
    </p>
  </div>
}

fn over_fee(cents: Cents) -> Text { "The payments are {words.money(cents)} over the fee." }
