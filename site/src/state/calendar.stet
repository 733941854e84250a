// Today's date where the shopper is.
import locale
import time { Date }

pub var today = current_date()

fn current_date() -> Date {
  now = Clock.now()
  locale.local_date(now) else time.date(now)
}

task follow_midnight {
  loop {
    await sleep(1m)
    @today = current_date()
  }
}

// A phone stops a page's timers while it's in a pocket.
task catch_up_on_waking {
  loop {
    await Window.wait_for(["visibilitychange"])
    @today = current_date()
  }
}
