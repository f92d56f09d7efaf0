// The date where the page is open.
import locale
import time { Date }

pub var date = local_date()

// The page may be left open on a table for days.
task follow_the_clock {
  loop {
    await sleep(1m)
    _ = check()
  }
}

// `date` can be a minute behind, so this looks at the clock again.
pub fn check() -> Date {
  @date = local_date()
  @date
}

fn local_date() -> Date { locale.local_date(Clock.now()) else time.date(Clock.now()) }
