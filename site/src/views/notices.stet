// The lines above the plan that say when it isn't about her, or isn't about today.
import ../rules/example { without_example }
import ../state
import ../words
import ./catch_up_dialog { CatchUpDialog }

pub view ExampleNotice() {
  fn clear() {
    today = state.check_the_date()
    state.change(books => books = without_example(books, today))
  }

  <aside>
    <p>
      <strong>"This is an example."</strong>
      " The page picks the offers that fit your hours and pay in time for your bills."
      " Pin one that it declines, and watch the cash."
    </p>
    <button class="small" on.click={clear()}>"Clear it and start mine"</button>
    <button class="small ghost" on.click={state.change(it => it.is_example = false)}>
      "Hide this"
    </button>
  </aside>
}

pub view StaleNotice() {
  var is_catching_up = false

  <aside>
    <p>
      <strong>
        "This plan starts on {words.date(0)}, {words.days(state.books.day_of(state.today))} ago."
      </strong>
      " It may count on hours that have gone."
    </p>
    <button
      class="small"
      on.click={@is_catching_up = state.check_the_date() > state.books.first_day}
    >
      "Catch up"
    </button>
  </aside>
  if @is_catching_up {
    <CatchUpDialog today={state.today} on.close={@is_catching_up = false}/>
  }
}

pub view UnreadableNotice() {
  <aside role="alert">
    <p>
      "What was saved in this browser couldn't be read, so the page has gone back to its example."
    </p>
  </aside>
}
