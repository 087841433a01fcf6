// The cooperative's days go by Berlin's clock, wherever the server is.
import time
import tzdata
import zone { Zone }

pub fn time_zone() -> Zone {
  tzdata.load("Europe/Berlin") else panic("that zone is built in")
}

pub fn date(now: Moment) -> time.Date { time_zone().to_local(now).date }

pub fn month(now: Moment) -> time.YearMonth { date(now).year_month() }
