// The lines above the plan that say when it isn't yet about her own situation.
import ../rules/books { Books }
import ../state

pub view ExampleNotice() {
  <aside>
    <p>
      <strong>"This is an example."</strong>
      " The page picks the offers that fit your hours and pay in time for your bills."
      " Pin one that it declines, and watch the cash."
    </p>
    <button class="small" on.click={state.replace_books(Books { first_day: state.today })}>
      "Clear it and start mine"
    </button>
    <button class="small ghost" on.click={state.change(it => it.is_example = false)}>
      "Hide this"
    </button>
  </aside>
}
