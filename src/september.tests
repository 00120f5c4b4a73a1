// A school for the scenes that need one class, or many weeks. It opens on Monday, September 7,
// 2026.
import json
import time { Date }
import server/scenarios { Reply, wait }
import ./school {
  add_class, add_person, add_student, approve_excuse, deny_excuse, deny_extension, enroll, extend,
  office, policy, School, set_guardians, User,
}

pub fn sep(day: Int) -> Text { "2026-09-{day.zero_pad(2)}" }
pub fn oct(day: Int) -> Text { "2026-10-{day.zero_pad(2)}" }

fn parse_date(text: Str) -> Date { json.decode<Date>(json.quote(text)) }

pub fn dates(from: Str, through: Str) -> List<Text> {
  (first, last) = (parse_date(from).day_number(), parse_date(through).day_number())
  List.filled_by(last - first + 1, i => "{Date.from_day_number(first + i)}")
}

pub fn weekdays(from: Str, through: Str) -> List<Text> {
  monday = parse_date(sep(7)).day_number()
  dates(from, through).filter(date => (parse_date(date).day_number() - monday).floor_mod(7) < 5)
}

// A school day with one period.
pub fn one_period(minutes: Int = 90, name: Str = "1") -> Text {
  "\{\"periods\":[{json.object().put("name", name).put("minutes", minutes).finish()}]}"
}

// Opens the school on the weekdays through that date. Tess teaches Sam in period 1, and Gil is his
// guardian.
pub fn open_in_september(through: Str, day: Str, window_days: Int = 5) -> School {
  expect office().put("/policies/{sep(7)}", policy(window_days: window_days)).status() == 200
  for date in weekdays(sep(7), through) { expect office().put("/days/{date}", day).status() == 200 }

  (teacher, guardian) = (add_person("Tess", "teacher"), add_person("Gil", "guardian"))
  (class, student) = (add_class("Math", "1", teacher), add_student("Sam", [guardian.id]))
  expect enroll(student, sep(7), [class]).status() == 200
  School { teacher, guardian, student, class, month: sep }
}

// Gil is `sam.guardian`, and Gwen is Sam's other guardian.
pub data Fever { sam: School, gwen: User, excuse: Text }

// Sam has missed the 8th to the 11th, so alert 1 is open. Gil has sent an excuse for the 8th. A
// simulation tries more orders of a short scene, so by default the school days end on the 25th.
pub fn fall_ill(last_school_day: Str = "2026-09-25") -> Fever {
  (sam, gwen) = (open_in_september(last_school_day, one_period()), add_person("Gwen", "guardian"))
  expect set_guardians(sam.student, [sam.guardian.id, gwen.id]).status() == 200
  excuse = sam.send_excuse(sep(8), sep(8))
  sam.miss([8, 9, 10, 11])
  wait(1s)  // so that a time which is saved again would differ
  Fever { sam, gwen, excuse }
}

pub fn Fever.extend_to(self, day: Int) -> Reply { extend(@sam.guardian.client, @excuse, sep(day)) }

pub fn Fever.approve_through(self, day: Int) -> Reply {
  approve_excuse(office(), @excuse, sep(day))
}

// Each of these four has to succeed.
pub fn Fever.approve(self) -> Reply { accepted(approve_excuse(office(), @excuse)) }
pub fn Fever.deny(self) -> Reply { accepted(deny_excuse(office(), @excuse)) }
pub fn Fever.deny_extension(self) -> Reply { accepted(deny_extension(office(), @excuse)) }
pub fn Fever.remove_gil(self) { _ = accepted(set_guardians(@sam.student, [@gwen.id])) }

fn accepted(reply: Reply) -> Reply {
  expect reply.status() == 200
  reply
}
