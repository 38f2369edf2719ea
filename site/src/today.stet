// Whether it's a weekday, a Saturday or a Sunday where the rider is.
import locale
import ./line { Day, day_of_week }

pub var day = current_day()

// A page that's left open overnight moves on to the new day.
task follow_the_calendar {
  loop {
    await sleep(1m)
    @day = current_day()
  }
}

fn current_day() -> Day {
  date = locale.local_date(Clock.now()) else panic("the browser doesn't know its own date")
  day_of_week(date.weekday())
}
