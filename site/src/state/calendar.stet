// Today, and the day that the page is showing.
import locale
import time
import ../rules/schema { Day }

pub var opened_on = local_day()
pub var today = local_day()

// This is none while the page shows today, so that it moves on at midnight.
var chosen: Day? = none

pub live day = @chosen else @today

pub type Era = past | present | future

pub live era = if @day < @today { Era.past } else if @day > @today { :future } else { :present }

pub fn go_to(target: Day) {
  @chosen = if target == @today { none } else { target }
}

fn local_day() -> Day {
  now = Clock.now()
  (locale.local_date(now) else time.date(now)).day_number()
}

task follow_the_clock {
  loop {
    await sleep(1m)
    @today = local_day()
  }
}
