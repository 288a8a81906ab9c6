// Today's date in Java, for screens that stay open past midnight.
import tab
import ../../share/java_time { date_in_java, time_left_in_day }

pub var date = date_in_java(Clock.now())

// Timers stop while a device is asleep, so one long sleep until midnight could end days late.
task follow_the_clock {
  restart on tab.visible

  loop {
    now = Clock.now()
    @date = date_in_java(now)
    await sleep(min(time_left_in_day(now), 10m))
  }
}
