// Which Jobs to Take: chooses the freelance offers that fit her hours and pay in time for her
// bills.
import icons { Icon }
import widgets/shortcuts
import widgets/toasts
import widgets/tooltips
import ./calendar { Calendar, DeviceCalendar }
import ./state
import ./views/explainer { Explainer }
import ./views/notices { ExampleNotice, StaleNotice, UnreadableNotice }
import ./views/offers { Offers }
import ./views/plan_sheet { PlanSheet }
import ./views/summary { Summary }

with Calendar = DeviceCalendar {}

type Command = undo | redo

const commands = [
  shortcuts.Command { id: Command.undo, label: "Undo", keys: "mod+z" },
  shortcuts.Command { id: Command.redo, label: "Redo", keys: "mod+shift+z" },
]

view Page() {
  var listener = shortcuts.Listener()

  fn press(event: KeyEvent) {
    command = @listener.press(event, commands) else return
    match command {
      :undo => state.go_back()
      :redo => state.go_forward()
    }
  }

  <main on.keydown={press(event)}>
    <header>
      <h1><Icon name={icons.pen_tool}/>"Which Jobs to Take"</h1>
      <button
        class="small ghost"
        disabled={not state.can_undo}
        aria-label="Undo"
        on.click={state.go_back()}
      >
        <Icon name={icons.undo_2}/><span class="wide-only">"Undo"</span>
      </button>
      <button
        class="small ghost"
        disabled={not state.can_redo}
        aria-label="Redo"
        on.click={state.go_forward()}
      >
        <Icon name={icons.redo_2}/><span class="wide-only">"Redo"</span>
      </button>
    </header>
    if state.is_save_unreadable { <UnreadableNotice/> }
    if state.books.is_example { <ExampleNotice/> }
    if state.today > state.books.first_day { <StaleNotice/> }
    <Summary/>
    <a class="jump" href="#sheet">"Skip to your cash, hours and bills"</a>
    <div class="desk">
      <Offers/>
      <section id="sheet" class="sheet" aria-label="Plan"><PlanSheet/></section>
    </div>
    <Explainer/>
    <toasts.ToastList/>
    <tooltips.Tooltips/>
  </main>
}
