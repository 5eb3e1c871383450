// The cash chart, with a flag for every day that's below the floor.
import icons { Icon }
import ../state
import ../words
import ./cash_chart { CashChart }
import ./timeline { Timeline }

pub view CashPanel() {
  <div class="cash-panel">
    if not state.dips.is_empty() { <Shortfalls/> }
    <CashChart/>
    <Timeline/>
  </div>
}

view Shortfalls() {
  <section class="shortfalls">
    <h3><Icon name={icons.flag}/>"Days below your floor"</h3>
    <ul>
      for dip in state.dips key dip.first {
        // Nothing is paid after the forecast ends, so a dip that gets that far never does end.
        is_lasting = dip.last == state.plan.days.size - 1
        <li>
          if is_lasting {
            "{words.date(dip.first)} onward "
          } else {
            "{words.dates(dip.first, dip.last)} "
          }
          <strong>"{words.money(dip.shortfall)} short"</strong>
        </li>
      }
    </ul>
  </section>
}
