// Dates are those in Java, wherever the server or the reader is.
import time

// Java is seven hours ahead of UTC all year.
pub fn date_in_java(moment: Moment) -> time.Date { time.date(moment + 7h) }

expect "{date_in_java(Moment.epoch() + 16h + 59m)}" == "1970-01-01"
expect "{date_in_java(Moment.epoch() + 17h)}" == "1970-01-02"

// Until the next midnight in Java.
pub fn time_left_in_day(moment: Moment) -> Duration {
  24h - Duration.from_ms(time.time_of_day(moment + 7h).ms_since_midnight())
}

expect time_left_in_day(Moment.epoch() + 16h + 59m) == 1m
expect time_left_in_day(Moment.epoch() + 17h) == 24h
