# Period Attendance Rollup

An HTTP service that turns class period marks and approved excuses into daily attendance, and
raises one alert for each run of too many unexcused days. The office keeps its calls and letters
beside each alert, and can list those that still need attention.

## Running it
    stet build
    OFFICE_TOKENS=clerk:replace-this-with-a-random-token tmp/main

| Setting | What it is | Default |
|-|-|-|
| `OFFICE_TOKENS` | The office staff, as `name:token` pairs with commas between | Required |
| `TZ` | The school's time zone, such as `America/Chicago` | The machine's |
| `HOST`, `PORT` | Where it listens | 127.0.0.1, 8080 |
| `HOSTS` | The host names that it answers to | Local ones |
| `DATA` | The folder for its data | `data` |

In another shell, with curl and jq, this raises an alert and then withdraws it:

```sh
office=replace-this-with-a-random-token
api() { curl -s -H "Authorization: Bearer $1" -X "$2" "127.0.0.1:8080$3" --json "${4:-}"; echo; }

api $office PUT /policies/2026-09-01 '{
  "thresholds": {"tardy_minutes": 10, "half_day_percent": 25, "absent_percent": 50},
  "alert": {"window_days": 10, "unexcused_days": 3}}'
for day in 01 02 03; do
  api $office PUT /days/2026-09-$day '{"periods": [{"name": "1", "minutes": 90}]}'
done

tess=$(api $office POST /people '{"name": "Tess", "role": "teacher"}')
gil=$(api $office POST /people '{"name": "Gil", "role": "guardian"}')
math=$(api $office POST /classes "$(echo "$tess" | jq '{name: "Math", period: "1", teacher: .id}')" | jq -r .id)
sam=$(api $office POST /students "$(echo "$gil" | jq '{name: "Sam", guardians: [.id]}')" | jq -r .id)
api $office PUT /students/$sam/schedules/2026-09-01 '{"classes": ["'$math'"]}'

for day in 01 02 03; do
  api $(echo "$tess" | jq -r .token) POST /classes/$math/marks/2026-09-$day \
    '{"marks": [{"student": "'$sam'", "mark": "absent"}]}'
done
api $office GET /alerts    # "status":"open"

excuse=$(api $(echo "$gil" | jq -r .token) POST /excuses \
  '{"student": "'$sam'", "from": "2026-09-02", "through": "2026-09-02", "reason": "A fever"}' | jq -r .id)
api $office POST /excuses/$excuse/approve
api $office GET /alerts    # "status":"withdrawn"
```

**Limit.** It's meant to hold up to four years of daily absences and excuses for one child. Nothing
is archived, and with far more, a decision or a schedule change for that child may get 422.

**Upgrading from a release without `/deny-extension`.** Its data opens as it is. A client that
approves an extended excuse now has to send `through`. Take a backup, since the earlier release won't
start on data that has a `denied_through`.

**Upgrading from a release without extensions.** Its data opens as it is, and its excuses can be
extended. Take a backup, since the earlier release won't start on data that has an extension.

**Upgrading from a release without follow-ups.** Its data opens as it is, with no follow-ups, so
every open alert needs attention at first. Take a backup, since the earlier release won't start on
data that has a follow-up.

**Upgrading from a release that saved marks by class.** The first start carries the marks over and
recalculates the alerts before it listens, which took up to 25 seconds for a million marks. If it's
cut off, the next start finishes the job. Take a backup first, since the earlier release won't start
on the data afterward.
- Marks that a move left behind count again. Of several for one student, date and period, it keeps
  the one in the class that they have on that date, or else the latest made.
- If the new teacher had marked the student `present`, that left no trace, and can't be honored. The
  old class's mark counts until they correct it again.

## How it decides
**A mark** belongs to the student, the date and the period. It counts while they have any class in
that period on that date, so it follows a change of class, however late that's entered. Attendance
and the roll show it under the class that they now have for that date, and that class's teacher may
replace it for good. If the student or the day no longer has the period, the mark stays, and counts
again once they do. It never moves to another period.

**A day's status.** A student misses all of a period that they're marked `absent` from, and the
minutes that they're `late`. An unmarked period was attended. The day is `absent` or `half_day` if
they missed at least that percentage of their own scheduled minutes, or else `tardy` if they missed
at least `tardy_minutes`, or else `present`. An excuse doesn't change the status. The day is an
*unexcused day* if the minutes that no approved excuse covers are enough for `absent` by themselves.

**Approving an excuse.** An approval names the last date that the office read, as `through`. With no
body, or `{}`, it names the last date that the excuse was first sent with. If that isn't its last
date now, the reply is 409 `excuse_changed`, whatever its status, and nothing changes.

**Extending an excuse.** The guardian who sent it may move its last date later, as often as needed.
It stays one excuse, and shows `extended_at`, the time of the latest extension. The added days count
only once the office approves the excuse through its new last date.
- A `pending` excuse stays pending.
- A `denied` one can't be extended, so the guardian has to send a new excuse.
- An `approved` excuse is `pending` again, so the office finds it among those waiting. Meanwhile it
  shows `approved_through`, the last date that still counts, with that approval's `decided_by` and
  `decided_at`. `/deny` takes back those days too.
- `/deny-extension` refuses just the added days. The excuse is `approved` again, with that approval's
  `decided_by` and `decided_at`, and its `through` goes back to the approved date. It keeps
  `extended_at`, and shows the refused date as `denied_through` until it's next extended, which may
  be to any date after `through`.

**Alerts.** A window is `window_days` school days in a row, and it's full if it has at least
`unexcused_days` unexcused days. Every mark, decision, schedule, school day or policy that's saved
recalculates the students whom it affects, in the same step.

A *stretch* is a student's `absent` days, excused or not, with no `present`, `tardy` or `half_day`
day between them. Weekends, holidays and days when they have no class don't break it. **A day that
nobody marked was attended, so it breaks a stretch until it's marked.** Stretches go by the marks,
calendar, schedules and policies as they stand now.

Full windows that share an unexcused day are one *run*, and so are runs that have days in the same
stretch. So a run ends on the last unexcused day of its last full window. The next begins only with
a full window that shares no unexcused day with it, after the student has come back to school.

An alert remembers every day that its run has ever spanned. A run belongs to it if they share a day,
or if one stretch has days of both. The alert then keeps its `number` and `raised_at`, and its `from`
and `through` grow just enough to cover the run. It's `open` while it has a full window and
`withdrawn` when it has none, so a stretch alone never raises an alert or keeps one open. If a run
grows, is split by an excuse, or drops under the limit and passes it again, it keeps its one alert.
If a run belongs to several alerts, as after a late mark, one takes over their dates and the others
are `merged`. Each of those shows `merged_into`, the number of the alert that now holds its dates.

**Changing a policy.** Correcting a policy never parts or shortens alerts, so a merge is for good.
Saving or deleting one gets 409 `would_merge_alerts`, and changes nothing, if it would turn any alert
to `merged`, unless the request has `?merge=true`. It may still raise, lengthen, withdraw or reopen
alerts without that. Other changes merge alerts without asking.

**Follow-ups.** The office may add one to an open or a withdrawn alert. It has a `note`, and may name
the `days` that are now dealt with, which have to be among the alert's `unexcused_days`, or the reply
is 409 `not_unexcused_day`. Its `review_on` replaces the alert's review date, and leaving that out
clears it. A follow-up excuses nothing, and is never edited or deleted.

An alert's `new_days` are those of its `unexcused_days` that no follow-up for the student has ever
named. Its `attention` lists whichever of these reasons hold, in this order:
1. `new_days`: it's open, and has some.
2. `status_changed`: its status isn't the `alert_status` of its latest follow-up, if it has one.
3. `review_due`: its `review_on` is today or earlier at the school, even if it's withdrawn.

The alert that's kept in a merge takes over the others' follow-ups, in the order saved, and gets the
earliest of the review dates. A merged alert has no review date and needs no attention, and its
follow-up routes give 409 `alert_merged`.

## Routes
Send `Authorization: Bearer TOKEN`. Bodies are JSON, and dates look like 2026-09-01. An error has a
code in `error`, and a `message`. A list is `{items, next}`, and takes `?limit=` (100, or up to 500)
and `?cursor=`, which is the last page's `next`. A write may have an `Idempotency-Key` header.

| Route | Who | Body or query |
|-|-|-|
| `GET /people`, `POST /people` | Office | `{name, role}`, where the role is `teacher` or `guardian`. The reply has their `token`, shown only this once |
| `POST`, `DELETE /people/:id/token` | Office | Replaces or revokes the token |
| `POST /students`, `PUT /students/:id` | Office | `{name, guardians}` |
| `GET /students` | Office, or a guardian for their children | |
| `POST /classes`, `PUT /classes/:id` | Office | `{name, teacher, period}`. A class keeps its period, so PUT leaves that out |
| `GET /classes` | Office, or a teacher for their own | |
| `PUT`, `DELETE /policies/:from` | Office | `{thresholds, alert}`, as above. It holds until the next one. Both take `?merge=`, which is `true` or `false` |
| `PUT`, `DELETE /days/:date` | Office | `{periods: [{name, minutes}]}`. A class meets on each day that has its period |
| `GET /policies`, `GET /days` | Anyone signed in | |
| `PUT`, `DELETE /students/:id/schedules/:from` | Office | `{classes}`. It holds until the next one, and is empty for a student who leaves |
| `GET /students/:id/schedules` | Office, or their guardian | |
| `POST /classes/:id/marks/:date` | Its teacher | `{marks: [{student, mark, minutes_late}]}`. A mark is `present`, `absent` or `late`, and only `late` has minutes |
| `GET /classes/:id/marks/:date` | Office, or its teacher | The roll, with its marks |
| `GET /students/:id/attendance` | Office, or their guardian | `?from=&through=`, both optional |
| `GET /days/:date/attendance` | Office | |
| `POST /excuses` | The student's guardian | `{student, from, through, reason, periods}`. Without `periods`, it's for whole days |
| `GET /excuses` | Office, or a guardian for those they sent | `?status=` `pending`, `approved` or `denied` |
| `POST /excuses/:id/extend` | The guardian who sent it, while the child is theirs | `{through}`, which has to be after its last date, or the reply is 409 `not_later`. A denied excuse gets 409 `excuse_denied` for any date |
| `POST /excuses/:id/approve` | Office | Optionally `{through}`, the last date that the office read |
| `POST /excuses/:id/deny` | Office | Denies the whole excuse |
| `POST /excuses/:id/deny-extension` | Office | For an approved excuse whose added days are waiting. Any other gets 409 `no_added_days` |
| `GET /alerts` | Office | `?status=&student=&needs_attention=`, where the last is `true` or `false`. The latest to change comes first, so one that changes during paging moves to the first page. An alert is known by its `student` and `number`, and also shows the `student_name` as it is now |
| `POST /alerts/:student/:number/follow-ups` | Office | `{note, days, review_on}`, where only the note is required. The reply adds `alert`, the number that it was made on, that alert's `alert_status` at the time, `by` and `at` |
| `GET /alerts/:student/:number/follow-ups` | Office | In the order saved |
| `GET /healthz` | Anyone | Says that the service is up. It doesn't check that writes can be saved |

## What's proved, and what's tested
The proofs cover every call that returns, and trust the store to do what its library says. They
leave out these jobs, which are **only tested**:
- Signing in, and working out today's date at the school.
- Looking things up by date: a student's schedule, the policy, the school days in order, and every
  approved excuse that applies.
- Choosing whom to recalculate, and passing each step's answer to the next. So the steps from marks
  to alerts are proved one at a time, and not as a whole.
- That a route saves what it was sent and shows what was saved, unless a rule below says so. That
  includes an excuse's dates and periods, the date in an extension or an approval, and which
  decision the office chose.

**Proved: who may change what.** These hold for every route, and are also checked at every change.
- Only the office changes people, students, classes, schedules, school days and policies.
- Only the teacher who has a student in a period, on a date, changes that mark. The upgrade is the
  one exception. That it only carries over marks that an earlier release saved is only tested.
- Only a child's guardian sends an excuse for them. Nobody removes it, or changes its child, first
  date, periods or reason.
- Only its sender extends an excuse, only to a later date, and only while the child is theirs.
- Only the office denies an extension. That takes the excuse back to exactly its approved date, and
  leaves the approval as it was. That attendance and alerts then stay the same is only tested.
- Only the office decides on an excuse, or changes which of its dates count. An approval runs to the
  excuse's last date at that moment.
- Only the office adds a follow-up, under the caller's own name. Nobody changes or removes one.

**Proved: who may see what.** Apart from the office, the access checks let in exactly a child's
guardians, a class's teacher, and an excuse's sender while the child is theirs. That each read uses
those checks is only tested.

**Proved: attendance.**
- A mark is read as it was sent, and is refused if its lateness is longer than the period. Saving a
  roll's marks gives each listed student theirs, and changes no other.
- An excuse is approved just if the approval names its last date, and it then covers no later day.
- An excuse covers exactly the dates and periods that were approved, even if it's been extended
  since. It covers nothing before it's approved, or once it's denied.
- A student's day has each period in which they have a class, once, with its minutes and their own
  mark. A period is excused only by an excuse that was approved for that child, date and period.
- Changing classes within the same periods changes no minutes, marks or excused periods. That the
  statuses and alerts then stay the same is only tested.
- A day's status, and whether it's an unexcused day, follow the thresholds exactly. A longer period
  weighs more, missing more never gives a better status, and a day whose marks are all excused never
  counts.
- Attendance shows the same status and total minutes that recalculation works out for the day, and
  whether they make an unexcused day. The list of periods that it shows is only tested.

**Proved: alerts.**
- A day is judged by the policy for its own date, and a window counts back by exactly its number of
  school days.
- One open alert has all the unexcused days of each full window. Every open alert has the last day
  of a full window.
- No alert loses a day, and no new alert has a day of any other.
- A student gets a new alert only if they came to school between it and every `absent` day in their
  other alerts. An unmarked day counts as coming to school.
- A run that belongs to no alert gets a new one, with just its dates. Any other run ends up in one
  open alert, along with every alert that it belongs to.
- An alert can't grow over a return to school to hide a separate run. Its first and last days, and
  any between them on which the student came, were already in an alert or lie among a full window's
  unexcused days.
- A merged alert's dates are held by exactly one alert that isn't merged. That `merged_into` names
  that one, and that it lists the follow-ups, is only tested.

**Proved: follow-ups.**
- If an open alert has an unexcused day that no follow-up has named, it shows the day in `new_days`,
  and has that reason in `attention`. A day that was named is never in `new_days`.
- An alert has `review_due` just when its review date has come.
- A follow-up is saved with the note, days and review date that were sent, and its alert's status.
  Saving it replaces that alert's review date, and edits no other, nor any mark, excuse or alert.
  That the recalculation afterward leaves the alerts and review dates alone is only tested.

**Checked at every change,** and not proved. A change that fails a check saves nothing.
- A saved alert is never removed or shortened, and a new one has no day of an earlier one. Every
  school day has a policy, and a class keeps its period.
- A change of policy turns no alert to `merged` without the office's consent. That just `?merge=true`
  gives it is only tested.
- An excuse that a guardian has just sent or extended is `pending`.
- A review date is put off or cleared only in a change that saves a follow-up for that student. So
  after a merge, the alert that's kept is due no later than any of the others was.
- A mark that an earlier release saved is removed only once its period has a mark.
- The open alerts match the marks and excuses, for each student whom the change could affect.
  src/audit.stet chooses those students and counts their windows without the recalculation's code.
  The two share the code that adds up a day, so this wouldn't notice a slip there.

**Only tested,** with more on the jobs that the proofs leave out:
- Looking things up by date. The prover couldn't show that the store keeps dates in order, so tests
  try dates from the year 0 to 9999, and excuses of many lengths on each of their days.
- The whole way from marks to the alerts that are saved and shown, and which of several alerts is
  kept when they merge. Long runs of random edits compare two classmates' attendance and alerts with
  a model that tries every window. The edits add, replace and delete days, schedules and dated
  policies, and move children between two teachers' classes.
- `status_changed`, the `needs_attention` filter, which follow-ups are refused, and that a merge
  leaves just the earliest review date. The model follows up alerts too, as they're withdrawn and
  merged.
- The `status` and `denied_through` that an extended excuse shows, and which extensions are refused.
  The model extends excuses too, before and after they're decided, denies extensions, and approves
  dates that were read earlier.
- That a policy which would merge nothing isn't refused. The model works out which ones would.
- That waiting and denied excuses, and waiting extensions, add no work to a recalculation.
- Upgrading data that earlier releases wrote, and which of several old marks is kept.
- Privacy. Tests play a scene with and without a child's marks, excuses, schedule change and alert,
  and other families have to get the same replies and refusals in both. So do a child's own teacher
  and guardian, with and without a follow-up. They don't compare timing.
- Requests that race, and crashes and disk failures in the middle of a write or an upgrade.
- Size. With a year of 2,000 students and 250,000 marks, recalculating and checking the whole school
  took about 90 ms, and a restart up to 2 seconds. A student who was away all year adds 1 to 3 ms to
  each change that recalculates them. A script sends every write that can recalculate a child, for
  six kinds of four-year history. A decision or a schedule change took 20 ms with an excuse for each
  day, and 0.7 seconds if those all overlap, of the 10 that it may use.
  `GET /excuses` may read the whole school's, which took 25 ms for 72,000.
  `needs_attention` may work out every alert, which took 80 ms for that year's 2,000, and 1.3 seconds
  for 36,000 over four years, or up to 9 seconds on a busy server.
