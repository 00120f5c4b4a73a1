# Notes

## Open questions
- **If an alert's days all stop being class days, is a later run still its own?** Today, no. If the
  office takes them off the calendar or the schedule, no stretch has a day of that alert. So it's
  withdrawn, and a later run gets a new one, even if the child hasn't come back. It's `merged` if
  another alert grows over its dates. The alternative is to reopen it unless they came in between.
- **Should absences follow a student to another class in the same period?** Today, no. If the move is
  backdated, the old class's marks stop counting, so those days become `present` and their alert is
  withdrawn. A child who's still away then gets a new one. The alternative is to count the old mark
  until the new teacher marks that day.
- **May a list of alerts skip one that changes while the office is paging?** Today, yes. It moves to
  the top, so it's on none of the later pages. The alternative is a fixed order, which skips nothing
  but doesn't bring a reopened alert to the top.
- **Does the service have to hold a decade of one student's history?** Today nothing is archived, and
  a decision or a schedule change gets 422 if it needs over a second. It did for a child with 13 years
  of daily marks, each with its own approved excuse. The alternatives are to close old years, or to
  let those requests hold up other writes for longer.

## What must always hold
1. Only a class's own teacher marks it.
2. Only a child's own guardian sends an excuse for them, and it counts only while the office has
   approved it, as it was sent: for that child, and those dates and periods.
3. A day's status follows the minutes that were missed, so a long period weighs more than a short
   one, and missing more never makes a day look better.
4. A student with too many unexcused days in a window has an open alert, and no alert stays open
   without such a window, however late an excuse or a correction comes.
5. The same run of absences never produces a second alert. A child who hasn't come back to school
   gets no second alert, whenever their excuses are approved. A separate run gets its own.
6. A guardian sees nothing about other people's children.
7. Whatever the service has said is saved survives a crash, along with the alerts that follow
   from it.
8. An excuse that isn't approved adds nothing to the work of a recalculation, so a family can't
   block the office or a teacher by sending many.

## Other rules
- Half days don't count toward an alert.
- The window rolls on across any holiday, and across school years.
- The office doesn't mark. It can give the class to another teacher, who then may.
- Alerts that were saved apart in one stretch are joined when the student is next recalculated, as
  by a changed mark, and only if a run belongs to them.
- A class can't be marked for a date that hasn't come in the school's time zone, and such a date has
  no status. Any earlier school day can be marked or corrected.
- Marks that are sent together are all saved or all refused. Students who aren't listed keep theirs.
- `present` clears a mark, so a period that was marked present looks the same as one that nobody
  marked. Only the latest mark is kept, with who made it and when.
- Lateness can't be longer than the period. If the period is shortened afterward, it counts as the
  whole period.
- A class has one teacher and one period. Whoever teaches it now may mark any of its days, and a
  former teacher none. A course that meets in two periods is two classes.
- A student takes at most one class in a period.
- If the office changes a day or a schedule so that a marked class is no longer on it, the mark
  stays but doesn't count. It counts again if the change is undone.
- A window counts the school's days, including any on which the student had no class.
- A day is judged by the policy for its own date, and a window by the policy for its last unexcused
  day. Replacing a policy changes the past days that it covers.
- A policy has to start on or before the first school day. A window is at least 2 days long.
- An excuse may be for past or future dates, and covers lateness too. Any periods that it names
  have to be on the student's schedule for its first date. It can't be edited or taken back.
- The office may change its decision on an excuse. A day stays excused while any approved excuse
  covers it.
- A guardian sees only the excuses that they sent, and only while the child is theirs. Their excuses
  stand after they're removed as a guardian. If they then repeat an earlier request's
  `Idempotency-Key`, for any child, they get 409 `already_done`.
- Someone else's student or class gets 404. Teachers see no excuses, and only the office sees alerts.
- Someone who is both a teacher and a guardian is two people, with two tokens.
- People, students, classes, excuses and alerts are never deleted.
- Sizes: a body has up to 64 KiB, a name 200 bytes, a period's name 40 and a reason 2,000. A day has
  up to 50 periods, a schedule 100 classes and a student 20 guardians. A guardian may have 200
  excuses waiting.
