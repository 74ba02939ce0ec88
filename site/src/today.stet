// Today's date on this device. It follows the clock, since a page may be left open overnight.
import locale
import time

pub var date = local_date()

task follow_the_clock {
  loop {
    await sleep(1m)
    @date = local_date()
  }
}

fn local_date() -> time.Date { locale.local_date(Clock.now()) else time.date(Clock.now()) }
