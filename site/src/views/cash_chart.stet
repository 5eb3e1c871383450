// Her cash from day to day. The lines are an SVG that stretches to fit, and the words are laid over
// it, so that they keep their size on a phone.
import ../adviser
import ../state
import ../words
import ./scale { Scale, across, middle_of }

const max_date_labels = 7

pub view CashChart() {
  var pointed_at: Int? = none

  live balances = state.plan.days.map(day => day.balance)
  live floor = state.problem.floor
  live what_if = adviser.what_if()
  live amounts = @balances + [@floor] + (@what_if?.balances else [])
  live money_scale = Scale(@amounts.min() else 0, @amounts.max() else 0)
  live shown_day = (@pointed_at else state.lowest_day).clamp(0, @balances.size - 1)

  fn point_at(event: PointerEvent) {
    @pointed_at = (event.x / event.width * F64(@balances.size)).floor().to_int()
  }

  <div class="chart">
    <div class="caption">
      <p class="readout" class.short={@balances[@shown_day] < @floor}>{describe(@shown_day)}</p>
      if @what_if is some(other) {
        <p class="key ink-{words.ink(other.offer.id)}">"If you took {other.offer.name}"</p>
      }
    </div>
    <div
      class="plot"
      role="slider"
      tabindex="0"
      aria-label="Cash by day"
      aria-valuemin="0"
      aria-valuemax={@balances.size - 1}
      aria-valuenow={@shown_day}
      aria-valuetext={describe(@shown_day)}
      on.pointerdown={point_at(event)}
      on.pointermove={point_at(event)}
      on.pointerleave={if not event.touch { @pointed_at = none }}
      on.blur={@pointed_at = none}
      on.keydown.left.prevent={@pointed_at = @shown_day - 1}
      on.keydown.right.prevent={@pointed_at = @shown_day + 1}
    >
      <Axes money_scale={@money_scale} day_count={@balances.size}/>
      <svg viewBox="0 0 100 100" preserveAspectRatio="none" aria-hidden="true">
        <path class="above" d={@money_scale.area_above(@floor, @balances)}/>
        <path class="below" d={@money_scale.area_below(@floor, @balances)}/>
        <path class="cash" d={@money_scale.steps(@balances)}/>
        if @what_if is some(other) {
          <path
            class="what-if ink-{words.ink(other.offer.id)}"
            d={@money_scale.steps(other.balances)}
          />
        }
      </svg>
      <div class="floor" style.top="{@money_scale.down(@floor)}%"><span>"Floor"</span></div>
      <div class="cursor" style.left="{middle_of(@shown_day, @balances.size)}%">
        <span style.top="{@money_scale.down(@balances[@shown_day])}%"></span>
      </div>
    </div>
  </div>
}

fn describe(day: Int) -> Text {
  cash = state.plan.days[day]
  summary = "{words.date(day)} ends with {words.money(cash.balance)}"
  if cash.shortfall > 0 {
    "{summary}, which is {words.money(cash.shortfall)} short"
  } else {
    summary
  }
}

view Axes(money_scale: Scale, day_count: Size) {
  for cents in money_scale.ticks() {
    <div class="money-tick" style.top="{money_scale.down(cents)}%">
      <span>{words.round_money(cents)}</span>
    </div>
  }

  // The dates are whole weeks apart, and the last has room for its label.
  gap = 7 * day_count.ceil_div(7 * max_date_labels)

  for n in 0..(day_count + gap / 2) / gap {
    left = across(n * gap, day_count)
    <span class="date-tick" class.minor={n % 2 == 1 or left > 82.0} style.left="{left}%">
      {words.date(n * gap)}
    </span>
  }
}
