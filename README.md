# Period Attendance Rollup

This HTTP service keeps a school's attendance, and tells the office when a child is missing too much
school. Teachers mark who was absent or late for each class period. Guardians send excuses for their
own children, and the office approves or denies them.

The service turns those marks into a status for each day, and raises one alert for each run of too
many unexcused days. If an excuse is approved weeks late, it withdraws the alerts that no longer
hold. The office keeps its calls and letters beside each alert, and can list those that still need
attention.

## Running it
Build the server and start it, with a token for one member of the office staff:

```sh
stet build
OFFICE_TOKENS=clerk:replace-this-with-a-random-token tmp/main
```

Then run this in another shell, which needs curl and jq. It raises an alert, and then withdraws it.

```sh
office=replace-this-with-a-random-token
api() { curl -s -H "Authorization: Bearer $1" -X "$2" "127.0.0.1:8080$3" --json "${4:-}"; }
show_alerts() { api $office GET /alerts | jq -c '.items[] | {student_name, status, unexcused_days}'; }

# The office sets a policy, and three school days with one period each.
api $office PUT /policies/2026-09-01 '{
  "thresholds": {"tardy_minutes": 10, "half_day_percent": 25, "absent_percent": 50},
  "alert": {"window_days": 5, "unexcused_days": 3}}' > /dev/null
for day in 01 02 03; do
  api $office PUT /days/2026-09-$day '{"periods": [{"name": "1", "minutes": 90}]}' > /dev/null
done

# It adds a teacher and a guardian, who each get a token, and puts Sam in a class.
tess=$(api $office POST /people '{"name": "Tess", "role": "teacher"}')
gil=$(api $office POST /people '{"name": "Gil", "role": "guardian"}')
math=$(api $office POST /classes "$(echo "$tess" | jq '{name: "Math", period: "1", teacher: .id}')" | jq -r .id)
sam=$(api $office POST /students "$(echo "$gil" | jq '{name: "Sam", guardians: [.id]}')" | jq -r .id)
api $office PUT /students/$sam/schedules/2026-09-01 '{"classes": ["'$math'"]}' > /dev/null

# Tess marks Sam absent on all three days.
for day in 01 02 03; do
  api $(echo "$tess" | jq -r .token) POST /classes/$math/marks/2026-09-$day \
    '{"marks": [{"student": "'$sam'", "mark": "absent"}]}'
done
show_alerts

# Gil sends an excuse for one of them, and the office approves it.
excuse=$(api $(echo "$gil" | jq -r .token) POST /excuses \
  '{"student": "'$sam'", "from": "2026-09-02", "through": "2026-09-02", "reason": "A fever"}' | jq -r .id)
api $office POST /excuses/$excuse/approve > /dev/null
show_alerts
```

On a server with no data yet, it prints:

```json
{"student_name":"Sam","status":"open","unexcused_days":["2026-09-01","2026-09-02","2026-09-03"]}
{"student_name":"Sam","status":"withdrawn","unexcused_days":["2026-09-01","2026-09-03"]}
```

The server reads these settings from its environment.

| Setting | What it is | Default |
|-|-|-|
| `OFFICE_TOKENS` | The office staff, as `name:token` pairs with commas between | Required |
| `TZ` | The school's time zone, such as `America/Chicago` | The machine's |
| `HOST`, `PORT` | Where it listens | 127.0.0.1, 8080 |
| `HOSTS` | The host names that it answers to | Local ones |
| `DATA` | The folder for its data | `data` |

## How it decides
This section gives the main rules, and NOTES.md has the finer ones.

### Days
A student misses all of a period that they're marked `absent` from, and the minutes that they're
`late`. A period that nobody marked was attended. The school's *policy* then gives the day a status.
It's `absent` or `half_day` if they missed at least that percentage of their own scheduled minutes,
or else `tardy` if they missed at least `tardy_minutes`, or else `present`.

An excuse doesn't change the status. The day is an *unexcused day* if the minutes that no approved
excuse covers are enough for `absent` by themselves. Only those days count toward an alert, so half
days never do.

For example, take the policy above, and a day with periods of 30 and 90 minutes. Missing the short
one is 25%, which is a `half_day`. Missing the long one is 75%, which is `absent`.

A mark belongs to the student, the date and the period. It counts while they have any class in that
period on that date, so it follows a change of class, however late that's entered. Attendance and
the roll show it under the class that they now have for that date, and that class's teacher may
replace it for good. If the student or the day no longer has the period, the mark stays, and counts
again once they do. It never moves to another period.

### Alerts
A *window* is `window_days` school days in a row, and it's *full* if it has at least
`unexcused_days` unexcused days.

A *stretch* is a student's `absent` days, excused or not, with no `present`, `tardy` or `half_day`
day between them. Weekends, holidays and days when they have no class don't break it. A day that
nobody marked was attended, so it breaks a stretch until it's marked.

A *run* is what gets an alert. Full windows that share an unexcused day are one run, and so are runs
that have days in the same stretch. So a run ends on the last unexcused day of its last full window.
The next begins only with a full window that shares no unexcused day with it, after the student has
come back to school.

Here are two school weeks, under a policy of 3 unexcused days in 5. `U` is an unexcused day, `E` is
an excused absence, and `.` is a day at school.

| The two weeks | Stretches | Runs | Why |
|-|-|-|-|
| `UUU.U .....` | 2 | 1 | The child came on Thursday, but Friday is in a full window with the first days. |
| `UUUEE EEUUU` | 1 | 1 | The two full windows share no day, but the child never came back. |
| `UUU.. ..UUU` | 2 | 2 | The child came back between them, so each gets its own alert. |
| `EEEEE EEEUU` | 1 | 0 | No window is full, so there's no alert. |

Every mark, decision, schedule, school day or policy that's saved recalculates the students whom it
affects, in the same step. Windows and stretches go by the records as they stand now.

An alert remembers every day that its run has ever spanned. A run belongs to it if they share a day,
or if one stretch has days of both. The alert then keeps its `number` and `raised_at`, and its `from`
and `through` grow just enough to cover the run. It's `open` while it has a full window and
`withdrawn` when it has none, so a stretch alone never raises an alert or keeps one open. If a run
grows, is split by an excuse, or drops under the limit and passes it again, it keeps its one alert.
If a run belongs to several alerts, as after a late mark, one takes over their dates and the others
are `merged`. Each of those shows `merged_into`, the number of the alert that now holds its dates.

Correcting a policy never parts or shortens alerts, so a merge is for good. Saving or deleting one
gets 409 `would_merge_alerts`, and changes nothing, if it would turn any alert to `merged`, unless
the request has `?merge=true`. It may still raise, lengthen, withdraw or reopen alerts without that.
Other changes merge alerts without asking.

### Excuses
An excuse is `pending` until the office approves or denies it. An approval names the last date that
the office read, as `through`. With no body, or `{}`, it names the last date that the excuse was
first sent with. If that isn't its last date now, the reply is 409 `excuse_changed`, whatever its
status, and nothing changes.

The guardian who sent an excuse may *extend* it, by moving its last date later, as often as needed.
It stays one excuse, and shows `extended_at`, the time of the latest extension. The added days count
only once the office approves the excuse through its new last date.
- A `pending` excuse stays pending.
- A `denied` one can't be extended, so the guardian has to send a new excuse.
- An `approved` excuse is `pending` again, so the office finds it among those waiting. Meanwhile it
  shows `approved_through`, the last date that still counts, with that approval's `decided_by` and
  `decided_at`. `/deny` takes back those days too.
- `/deny-extension` refuses just the added days. The excuse is `approved` again, with that approval's
  `decided_by` and `decided_at`, and its `through` goes back to the approved date. It keeps
  `extended_at`, and shows the refused date as `denied_through` until it's next extended, which may
  be to any date after `through`.

### Follow-ups
A follow-up records a call or a letter, and the office may add one to an open or a withdrawn alert.
It has a `note`, and may name the `days` that are now dealt with. Those have to be among the alert's
`unexcused_days`, or the reply is 409 `not_unexcused_day`. Its `review_on` replaces the alert's review
date, and leaving that out clears it. A follow-up excuses nothing, and is never edited or deleted.

An alert's `new_days` are those of its `unexcused_days` that no follow-up for the student has ever
named. Its `attention` lists whichever of these reasons hold, in this order:
1. `new_days`: it's open, and has some.
2. `status_changed`: its status isn't the `alert_status` of its latest follow-up, if it has one.
3. `review_due`: its `review_on` is today or earlier at the school, even if it's withdrawn.

The alert that's kept in a merge takes over the others' follow-ups, in the order saved, and gets the
earliest of the review dates. A merged alert has no review date and needs no attention, and its
follow-up routes give 409 `alert_merged`.

## Routes
Send `Authorization: Bearer TOKEN`. Bodies are JSON, and dates look like 2026-09-01. An error has a
code in `error`, and a `message`. A list is `{items, next}`, and takes `?limit=` (100, or up to 500)
and `?cursor=`, which is the last page's `next`. A write may have an `Idempotency-Key` header.

| Route | Who | Body or query |
|-|-|-|
| `GET /people`, `POST /people` | Office | `{name, role}`, where the role is `teacher` or `guardian`. The reply has their `token`, shown only this once |
| `POST`, `DELETE /people/:id/token` | Office | Replaces or revokes the token |
| `POST /students`, `PUT /students/:id` | Office | `{name, guardians}` |
| `GET /students` | Office, or a guardian for their children | |
| `POST /classes`, `PUT /classes/:id` | Office | `{name, teacher, period}`. A class keeps its period, so PUT leaves that out |
| `GET /classes` | Office, or a teacher for their own | |
| `PUT`, `DELETE /policies/:from` | Office | `{thresholds, alert}`, as above. It holds until the next one. Both take `?merge=`, which is `true` or `false` |
| `PUT`, `DELETE /days/:date` | Office | `{periods: [{name, minutes}]}`. A class meets on each day that has its period |
| `GET /policies`, `GET /days` | Anyone signed in | |
| `PUT`, `DELETE /students/:id/schedules/:from` | Office | `{classes}`. It holds until the next one, and is empty for a student who leaves |
| `GET /students/:id/schedules` | Office, or their guardian | |
| `POST /classes/:id/marks/:date` | Its teacher | `{marks: [{student, mark, minutes_late}]}`. A mark is `present`, `absent` or `late`, and only `late` has minutes |
| `GET /classes/:id/marks/:date` | Office, or its teacher | The roll, with its marks |
| `GET /students/:id/attendance` | Office, or their guardian | `?from=&through=`, both optional |
| `GET /days/:date/attendance` | Office | |
| `POST /excuses` | The student's guardian | `{student, from, through, reason, periods}`. Without `periods`, it's for whole days |
| `GET /excuses` | Office, or a guardian for those they sent | `?status=` `pending`, `approved` or `denied` |
| `POST /excuses/:id/extend` | The guardian who sent it, while the child is theirs | `{through}`, which has to be after its last date, or the reply is 409 `not_later`. A denied excuse gets 409 `excuse_denied` for any date |
| `POST /excuses/:id/approve` | Office | Optionally `{through}`, the last date that the office read |
| `POST /excuses/:id/deny` | Office | Denies the whole excuse |
| `POST /excuses/:id/deny-extension` | Office | For an approved excuse whose added days are waiting. Any other gets 409 `no_added_days` |
| `GET /alerts` | Office | `?status=&student=&needs_attention=`, where the last is `true` or `false`. The latest to change comes first, so one that changes during paging moves to the first page. An alert is known by its `student` and `number`, and also shows the `student_name` as it is now |
| `POST /alerts/:student/:number/follow-ups` | Office | `{note, days, review_on}`, where only the note is required. The reply adds `alert`, the number that it was made on, that alert's `alert_status` at the time, `by` and `at` |
| `GET /alerts/:student/:number/follow-ups` | Office | In the order saved |
| `GET /healthz` | Anyone | Says that the service is up. It doesn't check that writes can be saved |

## What's proved, and what's only tested
`stet prove --thorough` checks the proofs, and `stet test --thorough --scripts` runs the tests.

### Proved
The proofs cover every call that returns, and trust the store to do what its library says. The steps
from marks to alerts are proved one at a time, and not as a whole.

**Who may change what.** These hold for every route, and are also checked at every change.
- Only the office changes people, students, classes, schedules, school days and policies.
- Apart from an upgrade, only the teacher who has a student in a period, on a date, changes that mark.
- Only a child's guardian sends an excuse for them. Nobody removes it, or changes its child, first
  date, periods or reason.
- Only its sender extends an excuse, only to a later date, and only while the child is theirs.
- Only the office denies an extension. That takes the excuse back to exactly its approved date, and
  leaves the approval as it was.
- Only the office decides on an excuse, or changes which of its dates count. An approval runs to the
  excuse's last date at that moment.
- Only the office adds a follow-up, under the caller's own name. Nobody changes or removes one.

**Who may see what.** Apart from the office, the access checks let in exactly a child's guardians, a
class's teacher, and an excuse's sender while the child is theirs.

**Attendance.**
- A mark is read as it was sent, and is refused if its lateness is longer than the period. Saving a
  roll's marks gives each listed student theirs, and changes no other.
- An excuse is approved just if the approval names its last date, and it then covers no later day.
- An excuse covers exactly the dates and periods that were approved, even if it's been extended
  since. It covers nothing before it's approved, or once it's denied.
- A student's day has each period in which they have a class, once, with its minutes and their own
  mark. A period is excused only by an excuse that was approved for that child, date and period.
- Changing classes within the same periods changes no minutes, marks or excused periods.
- A day's status, and whether it's an unexcused day, follow the thresholds exactly. A longer period
  weighs more, missing more never gives a better status, and a day whose marks are all excused never
  counts.
- Attendance shows the same status and total minutes that recalculation works out for the day, and
  whether they make an unexcused day.

**Alerts.**
- A day is judged by the policy for its own date, and a window counts back by exactly its number of
  school days.
- One open alert has all the unexcused days of each full window. Every open alert has the last day
  of a full window.
- No alert loses a day, and no new alert has a day of any other.
- A student gets a new alert only if they came to school between it and every `absent` day in their
  other alerts. An unmarked day counts as coming to school.
- A run that belongs to no alert gets a new one, with just its dates. Any other run ends up in one
  open alert, along with every alert that it belongs to.
- An alert can't grow over a return to school to hide a separate run. Its first and last days, and
  any between them on which the student came, were already in an alert or lie among a full window's
  unexcused days.
- A merged alert's dates are held by exactly one alert that isn't merged.

**Follow-ups.**
- If an open alert has an unexcused day that no follow-up has named, it shows the day in `new_days`,
  and has that reason in `attention`. A day that was named is never in `new_days`.
- An alert has `review_due` just when its review date has come.
- A follow-up is saved with the note, days and review date that were sent, and its alert's status.
  Saving it replaces that alert's review date, and edits no other, nor any mark, excuse or alert.

### Checked at every change
These aren't proved, but a change that fails one of them saves nothing.
- A saved alert is never removed or shortened, and a new one has no day of an earlier one. Every
  school day has a policy, and a class keeps its period.
- A change of policy turns no alert to `merged` without the office's consent.
- An excuse that a guardian has just sent or extended is `pending`.
- A review date is put off or cleared only in a change that saves a follow-up for that student. So
  after a merge, the alert that's kept is due no later than any of the others was.
- A mark that an earlier release saved is removed only once its period has a mark.
- The open alerts match the marks and excuses, for each student whom the change could affect.
  src/audit.stet chooses those students and counts their windows without the recalculation's code.
  The two share the code that adds up a day, so this wouldn't notice a slip there.

### Only tested
Much of this is tested against a model of the whole service, which shares no code with it. Long runs
of random edits compare two classmates' attendance, excuses, alerts and follow-ups with the model's.
- **Requests.** Tests check signing in, today's date at the school, and that each read uses the
  access checks. Unless a proof above says so, they're also all that shows that a route saves what it
  was sent and shows what was saved. That includes an excuse's dates and periods, the date in an
  extension or an approval, which decision the office chose, and the periods that attendance lists.
- **Lookups by date.** The prover couldn't show that the store keeps dates in order. So tests find
  schedules, policies and school days from the year 0 to 9999, and check that no approved excuse is
  missed on any of its days.
- **The whole way from marks to alerts.** Tests check whom a change recalculates, and that each
  step's answer reaches the next. They check that moving a student within a period, or denying an
  extension, leaves statuses and alerts the same. Waiting and denied excuses, and waiting
  extensions, have to add no work to a recalculation.
- **Excuses.** Tests check the `status` and `denied_through` that an extended excuse shows, and which
  extensions are refused.
- **Merges.** Tests check which alert is kept, that `merged_into` names it, that it lists the others'
  follow-ups, and that it has just the earliest review date. They check that only `?merge=true`
  gives consent, and that a policy which would merge nothing isn't refused.
- **Follow-ups.** Tests check `status_changed`, the `needs_attention` filter and which follow-ups are
  refused, and that the recalculation after one leaves alerts and review dates alone.
- **Privacy.** Tests play a scene with and without a child's marks, excuses, schedule change and
  alert, and other families have to get the same replies in both. So do a child's own teacher and
  guardian, with and without a follow-up. They don't compare timing.
- **Failures.** Tests race requests against each other, and crash the server or fail its disk in the
  middle of a write or an upgrade.
- **Upgrades.** Tests open data that earlier releases wrote. They check that only saved marks are
  carried over, and which of several is kept.
- **Size.** Two scripts run the built server on a year of 2,000 students, and on six kinds of
  four-year history for one child.

## Size and speed
The service is meant to hold up to four years of daily absences and excuses for one child, and within
that no write for the child gets 422. Nothing is archived, so with far more, a decision or a schedule
change may pass the 10 seconds that it's allowed, and get 422. These times are from our own runs.

| Job | Time |
|-|-|
| Recalculating a year of 2,000 students and 250,000 marks | 0.1 s |
| Restarting with that year | up to 2 s |
| Each student in a change who was away all year | 1 to 3 ms more |
| A decision or a schedule change, with an excuse for each day of four years | 60 ms |
| The same, if those excuses all overlap | 2.4 s |
| `GET /excuses`, reading all of 72,000 | 25 ms |
| `needs_attention`, for that year's 2,000 alerts | 80 ms |
| The same for 36,000 alerts | 1.3 s, or up to 9 s on a busy server |

## Upgrading
This release opens the data of every earlier one. Take a backup first, since a release won't start
on data that uses a feature it lacks. Releases have no numbers, so the table tells them apart by what
they can do. Read each row that fits yours.

| If your release | Then after the upgrade |
|-|-|
| Has no `/deny-extension` route | A client that approves an extended excuse has to send `through`. |
| Has no `/extend` route | The excuses that it saved can be extended. |
| Has no follow-up routes | Every open alert needs attention at first, since none has a follow-up. |
| Stops counting marks when a change of class is backdated over them | The first start carries the marks over, as below. |

That last kind saved marks by class. The first start converts them and recalculates the alerts before
it listens, which took up to 25 seconds for a million marks. If it's cut off, the next start finishes
the job. There's no going back without the backup.
- Marks that a move left behind count again. Of several for one student, date and period, it keeps
  the one in the class that they have on that date, or else the latest made.
- If the new teacher had marked the student `present`, that left no trace, and can't be honored. The
  old class's mark counts until they correct it again.
