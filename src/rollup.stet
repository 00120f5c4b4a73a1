// Adds up one student's periods on one day, and turns the minutes into the day's status.
import json { Json }

// The length of a period, or how late a student was for it.
pub type Minutes = Int where 1 <= it <= 24 * 60
pub type Percent = Int where 1 <= it <= 100

pub type Mark = absent | late(Minutes)

// One period on a student's schedule. If nobody marked it, they attended.
pub data Lesson { minutes: Minutes, mark: Mark?, is_excused: Bool }

pub fn Lesson.missed(self) -> Int {
  claim 0 <= result <= @minutes and (result == 0) == (@mark is none)
  claim if @mark is some(:absent) { result == @minutes }
  claim if @mark is some(:late(minutes)) {
    result == minutes or (minutes > @minutes and result == @minutes)
  }

  match @mark {
    none => 0
    some(:absent) => @minutes
    // The office may have shortened the period after it was marked.
    some(:late(minutes)) => min(minutes, @minutes)
  }
}

pub fn Lesson.unexcused(self) -> Int {
  claim if @is_excused { result == 0 } else { result == @missed() }

  if @is_excused { 0 } else { @missed() }
}

// A day's minutes.
pub data Tally { scheduled: Int, missed: Int, unexcused: Int }
  where 0 <= unexcused <= missed <= scheduled

pub fn tally(lessons: [Lesson]) -> Tally {
  claim result.scheduled == lessons.sum(lesson => lesson.minutes)
  claim result.missed == lessons.sum(lesson => lesson.missed())
  claim result.unexcused == lessons.sum(lesson => lesson.unexcused())

  Tally {
    scheduled: lessons.sum(lesson => Int(lesson.minutes)),
    missed: lessons.sum(lesson => lesson.missed()),
    unexcused: lessons.sum(lesson => lesson.unexcused()),
  }
}

// What a student has to miss to get each status. The percentages are of their own scheduled
// minutes, so they also suit a short day or a part-time student.
pub data Thresholds { tardy_minutes: Minutes, half_day_percent: Percent, absent_percent: Percent }
  where half_day_percent <= absent_percent, "half_day_percent can't be over absent_percent"

pub Thresholds is Json

// From best to worst.
pub type DayStatus = present | tardy | half_day | absent
pub DayStatus is Json

fn Thresholds.status(self, missed: Int, scheduled: Int) -> DayStatus {
  if missed == 0 { return :present }
  if missed * 100 >= @absent_percent * scheduled { return :absent }
  if missed * 100 >= @half_day_percent * scheduled { return :half_day }
  if missed >= @tardy_minutes { :tardy } else { :present }
}

// An excuse doesn't change the status, since the student still wasn't there.
pub fn Tally.status(self, thresholds: Thresholds) -> DayStatus {
  claim (result is :absent) == is_at_least_percent(@missed, thresholds.absent_percent, @scheduled)
  claim (Int(result) >= Int(DayStatus.half_day))
    == is_at_least_percent(@missed, thresholds.half_day_percent, @scheduled)
  claim (result is :present)
    == (@missed < thresholds.tardy_minutes
      and not is_at_least_percent(@missed, thresholds.half_day_percent, @scheduled))

  thresholds.status(@missed, @scheduled)
}

// Whether the day counts toward an alert.
pub fn Tally.is_unexcused_day(self, thresholds: Thresholds) -> Bool {
  claim result == is_at_least_percent(@unexcused, thresholds.absent_percent, @scheduled)

  thresholds.status(@unexcused, @scheduled) is :absent
}

pub spec fn is_at_least_percent(minutes: Int, percent: Int, scheduled: Int) -> Bool {
  minutes > 0 and 100 * minutes >= percent * scheduled
}

pub proof fn missing_more_never_looks_better(less: Tally, more: Tally, thresholds: Thresholds) {
  require less.scheduled == more.scheduled, less.missed <= more.missed

  claim Int(less.status(thresholds)) <= Int(more.status(thresholds))
}

pub proof fn a_longer_period_weighs_more(short: Lesson, long: Lesson) {
  require short.mark == some(:absent), long.mark == some(:absent), short.minutes < long.minutes

  claim short.missed() < long.missed()
}

pub proof fn an_excused_day_never_counts(lessons: [Lesson], thresholds: Thresholds) {
  require every lesson in lessons { lesson.is_excused or lesson.mark is none }

  claim not tally(lessons).is_unexcused_day(thresholds)
}
