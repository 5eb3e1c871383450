// Her date. It's behind a port so that a test can make it jump, as it does when a laptop wakes.
import locale
import time { Date }

pub port Calendar {
  today() -> Date
}

pub data DeviceCalendar {}

pub DeviceCalendar is Calendar {
  fn today(self) -> Date { locale.local_date(Clock.now()) else time.date(Clock.now()) }
}
