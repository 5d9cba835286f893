// Today, and the day that the page is showing.
import ../reports/dates
import ../rules/schema { Day }
import ./store

pub var today = dates.local_day()

// This is none while the page shows today, so that it moves on at midnight.
var chosen: Day? = none

pub live day = @chosen else @today

pub type Era = past | present | future

pub live era = if @day < @today { Era.past } else if @day > @today { :future } else { :present }

pub live previous_change = store.change_days.last_where(other => other < @day).map(it => it)
pub live next_change = store.change_days.first_where(other => other > @day).map(it => it)
pub live is_playing = play.running

pub fn go_to(target: Day) {
  pause()
  @chosen = if target == @today { none } else { target }
}

// Steps through the changes. It goes on from a day in the past or among the plans, and otherwise
// tells the whole story.
pub action play() {
  skip if running

  resumed = if @era is :present { none } else { @next_change }
  @chosen = resumed else store.change_days.first() else return
  while @next_change is not none {
    await sleep(700ms)
    @chosen = @next_change else return
  }
}

pub fn pause() { play.stop() }

task follow_the_clock {
  loop {
    await sleep(1m)
    @today = dates.local_day()
  }
}
