# Notes

## What must always hold
1. **Marks.** A student has at most one mark for a date and period, and only the teacher whose class
   they have then gives or changes it. A mark that was corrected never comes back. Moving them between
   classes in that period, however far back, changes none of their minutes, statuses or alerts.
2. **A day's status** follows the minutes that were missed, so a long period weighs more than a short
   one, and missing more never makes a day look better.
3. **Sending excuses.** Only a child's own guardian sends an excuse for them. Only its sender extends
   it, while the child is theirs, and that changes nothing but its last date, to a later one.
   Whatever they send or extend waits for the office.
4. **Deciding excuses.** An excuse counts only while the office has approved it, for its own child
   and periods, and never after the last date that the approval named. Only the office denies an
   extension, which leaves every approved day, and so all attendance and alerts, as they were.
5. **An excuse that isn't approved** adds nothing to the work of a recalculation, so a family can't
   block the office or a teacher by sending many.
6. **Open alerts.** A student with too many unexcused days in a window has an open alert, and no
   alert stays open without such a window, however late an excuse or a correction comes.
7. **One alert for a run.** The same run of absences never produces a second alert, and nor does a
   child who hasn't come back to school, whenever their excuses are approved. A separate run gets
   its own, and a change of policy merges no alerts unless the office says that it may.
8. **Attention.** An open alert with an unexcused day that no follow-up has named always needs
   attention, however and whenever that day came to count.
9. **A follow-up** is never lost or changed, and is listed under exactly one alert. It changes no
   attendance, and no alert's status, dates, `changed_at` or place in the order.
10. **Privacy.** A guardian sees nothing about other people's children, and only the office learns
    anything of a follow-up.
11. **Crashes.** Whatever the service has said is saved survives a crash, along with the alerts that
    follow from it.

## Other rules
### People and classes
- Someone who is both a teacher and a guardian is two people, with two tokens.
- Someone else's student or class gets 404.
- A class has one teacher and one period, so a course that meets in two periods is two classes. A
  student takes at most one class in a period.
- Whoever teaches a class now may mark any of its days, and a former teacher none. The office can't
  mark, but it can give the class to another teacher.
- People, students, classes, excuses and alerts are never deleted.

### Marks
- Any school day can be marked or corrected once it has come in the school's time zone. Until then
  it has no status.
- Marks that are sent together are all saved or all refused. Students who aren't listed keep theirs.
- Only the latest mark is kept, with who made it and when. `present` clears it, so the period then
  looks like one that nobody marked.
- Lateness can't be longer than the period. If the period is shortened afterward, it counts as the
  whole period.
- If an upgrade has to choose between marks that were made at the same moment, it keeps the one in
  the class that was added first.

### Excuses
- An excuse may be for past or future dates, and covers lateness too. Any periods that it names have
  to be on the student's schedule for its first date. It can't be taken back.
- The office may change its decision. A day stays excused while any approved excuse covers it.
- An approval whose `through` is null names no date, like `{}`.
- A malformed approval or extension gets 400 even if the id is unknown, and an extension does so
  whoever sends it. The office gets 403 for a well-formed extension, whatever the id.
- Denying an extension names no date, so it refuses all the added days that are waiting then. Who
  did it, and when, isn't kept. A later `/deny` or `/approve` leaves `denied_through` as it is.
- A guardian may have 200 excuses waiting, including approved ones that they've extended. Sending or
  extending one more gets 409.
- Once a guardian is removed, their excuses for that child stand, but they no longer see them. If
  they then repeat an earlier request's `Idempotency-Key`, for any child, they get 409 `already_done`.

### Policies and alerts
- A policy has to start on or before the first school day. A day is judged by the policy for its own
  date, and a window by the policy for its last unexcused day, so replacing one changes the past.
- A window is at least 2 days long. It counts the school's days, including any on which the student
  had no class, and rolls on across holidays and school years.
- If an alert's days all stop being class days, it's withdrawn, and a later run gets its own alert,
  even if the child hasn't come back. Those days weren't absences.
- Alerts that an earlier release saved apart in one stretch are joined when the student is next
  recalculated, as by a changed mark, and only if a run belongs to them. A change of policy that
  would join them needs `?merge=true`, like any other.
- A merged alert still shows its `unexcused_days` and `new_days`, and `needs_attention=false` lists
  it.

### Follow-ups
- Teachers and guardians get 403 from the follow-up routes, whether or not the alert exists. The
  office gets 404 for an unknown student or number.
- A follow-up's `days` can't be empty or repeat a date (400), and may include days that were named
  before. Its `review_on` may be in the past. It shows each of the two only if it was sent.

### Requests
- `?merge=` and `?needs_attention=` get 400 for any value but `true` or `false`, even an empty one.
  An empty `?status=` filters nothing.
- A body has up to 64 KiB, a name 200 bytes, a period's name 40, and a reason or a note 2,000. A day
  has up to 50 periods, a schedule 100 classes and a student 20 guardians.
