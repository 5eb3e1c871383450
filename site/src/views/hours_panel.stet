// A calendar of the work, where she also sets her free hours.
import icons { Icon }
import locale
import widgets/toasts
import ../rules/books { max_days_ahead }
import ../rules/entries { DayHours, Number }
import ../rules/job { Day }
import ../state
import ../words

const min_days = 28

// It's outside the view so that the weeks are still there after a look at another tab.
var extra_weeks = 0

pub view HoursPanel() {
  live last_day = max(min_days - 1, state.problem.jobs.map(job => job.deadline).max() else 0)
  live first_monday = 1 - state.books.first_day.weekday()
  live week_count = (@last_day + 1 - @first_monday).ceil_div(7) + @extra_weeks
  live last_shown = min(@first_monday + 7 * @week_count - 1, max_days_ahead)

  <div class="hours-panel">
    <h3>"Free hours in a usual week"</h3>
    <div class="week">
      for weekday in 1..=7 { <UsualHours weekday={weekday}/> }
    </div>
    <h3>"Your days"</h3>
    <p class="muted">"Change a day's free hours to take it off, or to work late."</p>
    <ol class="calendar">
      for day in @first_monday..=@last_shown {
        if day < 0 { <li class="past" aria-hidden="true"></li> } else { <DayCell day={day}/> }
      }
    </ol>
    <button
      class="small more"
      disabled={@last_shown == max_days_ahead}
      on.click={@extra_weeks += 4}
    >
      "Show four more weeks"
    </button>
  </div>
}

view UsualHours(weekday: locale.Weekday) {
  <label>
    {locale.weekday_name(weekday, short: true)}
    <input
      inputmode="decimal"
      aria-label="Free hours each {locale.weekday_name(weekday)}"
      value={write_hours(state.books.week[weekday - 1])}
      on.change={
        if read_hours(value) is some(hours) {
          state.change(books => books.week[weekday - 1] = hours)
        }
      }
    />
  </label>
}

view DayCell(day: Day) {
  live date = state.books.date_of(day)
  live free = state.books.free_hours(@date)
  live shortfall = state.plan.cash_on(day).shortfall

  fn set_free(typed: Str) {
    hours = read_hours(typed) else return
    changed = @date
    state.change(books => books.set_free_hours(changed, hours))
  }

  <li class="day" class.off={@free == 0} data-date="{@date}">
    <label>
      <span>
        <span class="weekday">"{locale.date(@date, :short_weekday)} "</span>
        {words.date(day)}
      </span>
      <input
        inputmode="decimal"
        class.unusual={state.books.unusual_days.has(@date)}
        aria-label="Free hours on {words.date(day)}"
        value={write_hours(@free)}
        on.change={set_free(value)}
      />
    </label>
    <Work day={day} free={@free.units}/>
    for job in state.plan.schedule.jobs() key job.id {
      if job.deadline == day {
        <p class="due ink-{words.ink(job.id)}">"{words.name(job.id)} due"</p>
      }
    }
    if @shortfall > 0 {
      <p class="short"><Icon name={icons.flag}/>"{words.money(@shortfall)} short"</p>
    }
  </li>
}

// A bar for each job, which is as long as its share of the day.
view Work(day: Day, free: Int) {
  for booking in state.plan.schedule.bookings key booking.job.id {
    time = booking.time_on(day)
    if time > 0 {
      name = words.name(booking.job.id)
      <p class="work ink-{words.ink(booking.job.id)}" title={name}>
        <span class="share" style.width="{time * 100 / free}%"></span>
        <strong>{words.hours(time)}</strong>
        " {name}"
      </p>
    }
  }
}

// The fields hold text so that six hours shows as 6, and not as 6.00.
fn write_hours(hours: DayHours) -> Text { hours.text().without_trailing_zeros() }

fn read_hours(typed: Str) -> DayHours? {
  hours = DayHours.of(Number.read(typed.trim().replace(",", ".")) else -1)
  if hours is none {
    toasts.show("A day has from 0 to 24 free hours, such as 6 or 7.25.", kind: :warning)
  }

  hours
}
