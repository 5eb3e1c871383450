// Which Jobs to Take: chooses the freelance offers that fit her hours and pay in time for her
// bills.
import icons { Icon }
import widgets/tooltips
import ./views/cash_panel { CashPanel }
import ./views/offers { Offers }
import ./views/summary { Summary }

view Page() {
  <main>
    <header>
      <h1><Icon name={icons.pen_tool}/>"Which Jobs to Take"</h1>
    </header>
    <Summary/>
    <div class="desk">
      <Offers/>
      <section class="sheet" aria-label="Plan"><CashPanel/></section>
    </div>
    <tooltips.Tooltips/>
  </main>
}
