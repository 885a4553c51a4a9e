// The date, by the device's own calendar.
import time { Date }

pub fn today() -> Date { time.date(Clock.now() + 1m * Window.utc_offset_minutes()) }

// This is `today()` as of the last refresh, for views and live values, which can't read the clock.
pub var day = today()

// Midnight may have passed since the last refresh, and a form with the new date would be refused
// until the next. So this is also called when the job in hand changes.
pub fn refresh() { @day = today() }

task refresh_each_minute {
  loop {
    await sleep(1m)
    refresh()
  }
}
