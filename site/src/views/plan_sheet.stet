// The sheet beside the offers, with a tab for each side of the plan.
import widgets/tabs
import ./bills_panel { BillsPanel }
import ./cash_panel { CashPanel }
import ./hours_panel { HoursPanel }
import ./statement_panel { StatementPanel }

table Side  | label: Str {
  cash      | "Cash"
  hours     | "Hours"
  bills     | "Bills"
  statement | "Statement"
}

pub view PlanSheet() {
  var shown = Side.cash

  <tabs.Tabs
    id="plan"
    aria-label="Plan"
    items={Side.all}
    selected={@shown}
    on.select={@shown = value}
  >
    view label(side) { {side.label} }
  </tabs.Tabs>
  <tabs.Panel id="plan">
    match @shown {
      :cash => <CashPanel/>
      :hours => <HoursPanel/>
      :bills => <BillsPanel/>
      :statement => <StatementPanel/>
    }
  </tabs.Panel>
}
