// Today's date, in the time zone that main.stet gives.
import error
import settings
import time { Date }
import zone { Zone }

pub fn today() -> Date { settings.Given<Zone>.get().to_local(Clock.now()).date }

pub fn check_has_come(date: Date, today: Date) {
  if date > today {
    fail error.conflict("that date hasn't come yet", code: "future_date")
  }
}
