// "3 minutes ago", for a list that may have thousands of rows.
//
// widgets/relative_time has a timer for each one that's drawn, and the browser lays the whole list
// out again after each timer. These share a clock, so they all change at once.
import locale

var now = Clock.now()

task keep_time {
  loop {
    await sleep(10s)
    @now = Clock.now()
  }
}

pub view Age(since: Moment) {
  // The clock may not have ticked since, or this device's may be behind the server's.
  live words = locale.relative_time(min(since, @now), @now)

  <time datetime="{since}" title={locale.date_time(since)}>{@words}</time>
}
