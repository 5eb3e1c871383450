// Where days and amounts fall on the chart, as percentages from its top left corner.
import ../rules/job { Cents, Day }

// Where a day begins, on a chart of `day_count` days.
pub fn across(day: Day, day_count: Size) -> F64 { percent(day, day_count) }

pub fn middle_of(day: Day, day_count: Size) -> F64 { percent(2 * day + 1, 2 * day_count) }

// A range of money that's cut into round steps.
pub type Scale { low: Cents, high: Cents, step: Cents }

// The range is always a little wider than the amounts, so that no line lies on the chart's edge.
pub fn Scale.new(least: Cents, most: Cents) -> Scale {
  step = round_step(max((most - least) / 6, 100_00))
  Scale { low: (least - 1).floor_div(step) * step, high: (most.floor_div(step) + 1) * step, step }
}

fn round_step(at_least: Cents) -> Cents {
  var power = 1
  loop {
    for multiple in [1, 2, 5] {
      if multiple * power >= at_least { return multiple * power }
    }

    power *= 10
  }
}

pub fn Scale.down(self, cents: Cents) -> F64 { percent(@high - cents, @high - @low) }

pub fn Scale.ticks(self) -> List<Cents> {
  List.filled_by((@high - @low) / @step + 1, n => @low + n * @step)
}

// An SVG path that's level through each day and steps between days, since a slope would show money
// before it has arrived.
pub fn Scale.steps(self, balances: [Cents]) -> Text {
  var path = "M0 {@down(balances[0])}"
  for day in 1..balances.size {
    if balances[day] != balances[day - 1] {
      path.add("H{across(day, balances.size)}V{@down(balances[day])}")
    }
  }

  path + "H100"
}

// The area between the floor and the days that are below it.
pub fn Scale.area_below(self, floor: Cents, balances: [Cents]) -> Text {
  "{@steps(balances.map(balance => min(balance, floor)))}V{@down(floor)}H0Z"
}

pub fn Scale.area_above(self, floor: Cents, balances: [Cents]) -> Text {
  "{@steps(balances.map(balance => max(balance, floor)))}V{@down(floor)}H0Z"
}

fn percent(part: Int, whole: Int) -> F64 { (F64(part) / F64(whole) * 10_000.0).round() / 100.0 }
