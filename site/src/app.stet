// Which Jobs to Take: chooses the freelance offers that fit her hours and pay in time for her
// bills.
import icons { Icon }
import widgets/toasts
import widgets/tooltips
import ./views/offers { Offers }
import ./views/plan_sheet { PlanSheet }
import ./views/summary { Summary }

view Page() {
  <main>
    <header>
      <h1><Icon name={icons.pen_tool}/>"Which Jobs to Take"</h1>
    </header>
    <Summary/>
    <div class="desk">
      <Offers/>
      <section class="sheet" aria-label="Plan"><PlanSheet/></section>
    </div>
    <toasts.ToastList/>
    <tooltips.Tooltips/>
  </main>
}
