// A school for the scenes that need one class, or many weeks. It opens on Monday, September 7,
// 2026.
import json
import time { Date }
import server/scenarios
import ./school { add_class, add_person, add_student, enroll, office, policy, School }

pub fn sep(day: Int) -> Text { "2026-09-{day.zero_pad(2)}" }
pub fn oct(day: Int) -> Text { "2026-10-{day.zero_pad(2)}" }

fn parse_date(text: Str) -> Date { json.decode<Date>(json.quote(text)) }

pub fn dates(from: Str, through: Str) -> List<Text> {
  (first, last) = (parse_date(from).day_number(), parse_date(through).day_number())
  List.filled_by(last - first + 1, i => "{Date.from_day_number(first + i)}")
}

pub fn weekdays(from: Str, through: Str) -> List<Text> {
  monday = parse_date(sep(7)).day_number()
  dates(from, through).filter(date => (parse_date(date).day_number() - monday).floor_mod(7) < 5)
}

// A school day with one period.
pub fn one_period(minutes: Int = 90, name: Str = "1") -> Text {
  "\{\"periods\":[{json.object().put("name", name).put("minutes", minutes).finish()}]}"
}

// Opens the school on the weekdays through that date. Tess teaches Sam in period 1, and Gil is his
// guardian.
pub fn open_in_september(through: Str, day: Str, window_days: Int = 5) -> School {
  expect office().put("/policies/{sep(7)}", policy(window_days: window_days)).status() == 200
  for date in weekdays(sep(7), through) { expect office().put("/days/{date}", day).status() == 200 }

  (teacher, guardian) = (add_person("Tess", "teacher"), add_person("Gil", "guardian"))
  (class, student) = (add_class("Math", "1", teacher), add_student("Sam", [guardian.id]))
  expect enroll(student, sep(7), [class]).status() == 200
  School { teacher, guardian, student, class, month: sep }
}
