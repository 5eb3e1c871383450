import ../rules/forms { OfferForm }
import ../rules/problem { max_jobs }
import ../state
import ./form_dialog { FormDialog, outdated_form }

pub const too_many_offers =
  "The page weighs up to {max_jobs} offers at once. Remove one to add another."

pub view OfferDialog(opened_with: OfferForm, on.close) {
  var entered = opened_with
  var opened_on = state.books.offer(opened_with.id)
  var mistake: Text? = none

  fn save() {
    offer = @entered.to_offer(state.books.first_day) catch refusal {
      @mistake = refusal.message
      return
    }

    original = @opened_on
    match state.change(books => books.save_offer(offer, original)) {
      :saved => on.close()
      :outdated if state.books.bill(offer.id) is not none =>
        @mistake = "This job is done, and is now an unpaid invoice under Bills."
      :outdated => @mistake = outdated_form
      :too_many => @mistake = too_many_offers
    }
  }

  fn remove() {
    id = opened_with.id
    state.change(books => books.offers.retain(it => it.id != id))
    on.close()
  }

  <FormDialog
    noun="offer"
    is_new={@opened_on is none}
    mistake={@mistake}
    on.save={save()}
    on.remove={remove()}
    on.close={on.close()}
  >
    <label class="whole-row">"Job" <input autofocus value={edit @entered.name}/></label>
    <label>"Hours of work" <input inputmode="decimal" value={edit @entered.hours}/></label>
    <label>"Fee" <input inputmode="decimal" value={edit @entered.fee}/></label>
    <label>"Start" <input type="date" value={edit @entered.start}/></label>
    <label>"Deadline" <input type="date" value={edit @entered.deadline}/></label>
    <label class="whole-row">
      "Days from deadline to payment"
      <input inputmode="numeric" value={edit @entered.delay}/>
    </label>
    <label class="whole-row">
      <input type="checkbox" checked={edit @entered.is_pinned}/>
      "I've already promised this job"
    </label>
  </FormDialog>
}
