// Today's date on this device. It follows the clock, since a page may be left open overnight.
import locale
import tab
import time

pub var date = local_date()

// A timer stands still while the device is asleep, so a long one would leave the date behind.
task follow_the_clock {
  run while tab.visible

  loop {
    @date = local_date()
    await sleep(1s)
  }
}

fn local_date() -> time.Date { locale.local_date(Clock.now()) else time.date(Clock.now()) }
