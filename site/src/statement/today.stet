// The reader's own date, which the statement has to keep up with.
import locale
import time

// It's a port so that a test can change the date while no timer runs, as when a device sleeps.
pub port Today {
  date() readonly -> time.Date?
}

pub data DeviceDate {}

pub DeviceDate is Today {
  fn date(self) -> time.Date? { locale.local_date(Clock.now()) }
}

// Every zone's midnight is on a whole minute. One long timer would miss a change of clock or zone.
pub fn until_next_minute(now: Moment) -> Duration {
  1m - Duration.from_ms(now.ms().floor_mod(1m.ms()))
}
