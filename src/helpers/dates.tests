// Days, months and the clock. A scene starts on 1 March 2027, just after 10:00 in Berlin.
import time
import tzdata
import zone { LocalTime }
import server/scenarios { checkpoint, move_clock }

// Not berlin.stet's, so that one slip can't fool both the server and its tests.
const berlin_zone = tzdata.load("Europe/Berlin") else panic("that zone is built in")

pub fn date(text: Str) -> time.Date { time.Date.parse(text) else panic("not a date") }

pub fn month(text: Str) -> time.YearMonth { time.YearMonth.parse(text) else panic("not a month") }

fn now() -> Moment { Moment.epoch() + Duration.from_ms(checkpoint().at) }

pub fn today() -> time.Date { berlin_zone.to_local(now()).date }

// Sets the server's clock to that day and time in Berlin. With no time, it moves by whole days.
// Sessions may end meanwhile, so sign in again after a long jump.
pub fn go_to(day: Str, at: Str? = none) {
  clock = at else return move_clock(24h * time.days_between(today(), date(day)))
  wall = LocalTime { date: date(day), time: time.TimeOfDay.parse(clock) else panic("not a time") }
  :unique(moment) = berlin_zone.to_moment(wall) else panic("the clocks change then")
  move_clock(moment - now())
}
