# Notes

## Open questions
None.

## What must always hold
1. Only the teacher of the class that a student has in a period, on a date, gives or changes that
   mark.
2. Only a child's own guardian sends an excuse for them, and it counts only while the office has
   approved it, as it was sent: for that child, and those dates and periods. Days that are added
   after an approval need another.
3. A day's status follows the minutes that were missed, so a long period weighs more than a short
   one, and missing more never makes a day look better.
4. A student with too many unexcused days in a window has an open alert, and no alert stays open
   without such a window, however late an excuse or a correction comes.
5. The same run of absences never produces a second alert. A child who hasn't come back to school
   gets no second alert, whenever their excuses are approved. A separate run gets its own.
6. A guardian sees nothing about other people's children.
7. Whatever the service has said is saved survives a crash, along with the alerts that follow
   from it.
8. An excuse that isn't approved adds nothing to the work of a recalculation, so a family can't
   block the office or a teacher by sending many.
9. Moving a student between classes in the same period changes none of their minutes, statuses or
   alerts, however far back it's dated.
10. A period counts at most one mark for a student on a date, and a mark that was corrected never
    comes back.
11. An open alert with an unexcused day that no follow-up has named always needs attention, however
    and whenever that day came to count.
12. A follow-up changes no attendance, and no alert's status, dates, `changed_at` or place in the
    order.
13. A saved follow-up is never lost or changed. It's listed under exactly one alert, and only the
    office learns anything of it.
14. Only the guardian who sent an excuse can extend it, and only while the child is theirs.
15. Extending an excuse never shortens it, or changes its child, first date, periods or reason.
16. An approval never makes a day count that's after the last date that it named.
17. Only the office denies an extension. That changes no attendance or alert, and every day that was
    approved stays so.
18. A change of policy merges no alerts unless the office says that it may.
19. Whatever a guardian sends or extends waits for the office.

## Other rules
- Half days don't count toward an alert.
- The window rolls on across any holiday, and across school years.
- The office doesn't mark. It can give the class to another teacher, who then may.
- Alerts that were saved apart in one stretch are joined when the student is next recalculated, as
  by a changed mark, and only if a run belongs to them. A change of policy that would join them
  needs `?merge=true`, like any other.
- A class can't be marked for a date that hasn't come in the school's time zone, and such a date has
  no status. Any earlier school day can be marked or corrected.
- Marks that are sent together are all saved or all refused. Students who aren't listed keep theirs.
- `present` clears a mark, so a period that was marked present looks the same as one that nobody
  marked. Only the latest mark is kept, with who made it and when.
- Lateness can't be longer than the period. If the period is shortened afterward, it counts as the
  whole period.
- A class has one teacher and one period. Whoever teaches it now may mark any of its days, and a
  former teacher none. A course that meets in two periods is two classes.
- A student takes at most one class in a period.
- If an alert's days all stop being class days, it's withdrawn, and a later run gets its own alert,
  even if the child hasn't come back. Those days weren't absences.
- If an upgrade has to choose between marks that were made at the same moment, it keeps the one in
  the class that was added first.
- A window counts the school's days, including any on which the student had no class.
- A day is judged by the policy for its own date, and a window by the policy for its last unexcused
  day. Replacing a policy changes the past days that it covers.
- A policy has to start on or before the first school day. A window is at least 2 days long.
- An excuse may be for past or future dates, and covers lateness too. Any periods that it names
  have to be on the student's schedule for its first date. It can be extended, but not
  otherwise edited or taken back.
- An approved excuse that's extended is one of its guardian's 200 waiting, so extending it gets 409
  if they already have that many.
- A malformed extension gets 400 whoever sends it, and for any id. The office gets 403 for a
  well-formed one, even if the id is unknown.
- An approval whose `through` is null names no date, like `{}`. A malformed one gets 400 even if
  the id is unknown.
- Denying an extension names no date, so it refuses all the added days that are waiting then. Who
  did it, and when, isn't kept. A later `/deny` or `/approve` leaves `denied_through` as it is.
- The office may change its decision on an excuse. A day stays excused while any approved excuse
  covers it.
- A guardian sees only the excuses that they sent, and only while the child is theirs. Their excuses
  stand after they're removed as a guardian. If they then repeat an earlier request's
  `Idempotency-Key`, for any child, they get 409 `already_done`.
- Someone else's student or class gets 404. Teachers see no excuses, and only the office sees alerts.
- Someone who is both a teacher and a guardian is two people, with two tokens.
- People, students, classes, excuses and alerts are never deleted. Four years of one child's daily
  absences and excuses is all that the service has to hold. Within that, no write for the child
  gets 422.
- Alerts stay in order of their latest change, though paging can then miss one.
- Teachers and guardians get 403 from the follow-up routes, whether or not the alert exists. The
  office gets 404 for an unknown student or number.
- A follow-up's `days` can't be empty or repeat a date (400), and may include days that were named
  before. Its `review_on` may be in the past. It shows each of the two only if it was sent.
- A merged alert still shows its `unexcused_days` and `new_days`, and `needs_attention=false` lists
  it. Any value but `true` or `false` gets 400, even an empty one.
- Sizes: a body has up to 64 KiB, a name 200 bytes, a period's name 40, and a reason or a note
  2,000. A day has up to 50 periods, a schedule 100 classes and a student 20 guardians. A guardian
  may have 200 excuses waiting.
