# Reviews

The bug below is fixed, and the owner has settled all 14 questions. README.md and NOTES.md say what
holds today.

## 2027-01-07, at 627f81d
One minor bug, at the edge of the size limit. I found no wrong attendance or alert, no leak and no
lost data.

### Bug: a child who is within the four-year limit gets 422
**Input.** Four years of 180 school days, each with seven periods of 45 minutes. Sam is marked absent
from all of them. Each of his two guardians sends an excuse for each day, with the seven `periods`
and a `reason` of 2,000 bytes, and the office approves all 1,440. Then do either of these:
- The office replaces his schedule from the first day, with the same classes in another order.
- The first excuse is extended through the last day, and the office approves or denies it.

**The right answer** is 200. README.md and NOTES.md say that the service holds four years of one
child's daily absences and excuses, and README.md allows 422 only with "far more".

**What it did.** On an otherwise idle server from `stet build`, 6 of 10 schedule changes and 8 of 13
decisions got 422 `over_cpu` after 1 second, and saved nothing. With one guardian and 1,461 school
days in a row, all five schedule changes and all five approvals got it.

It's minor, since few families would write so much. With reasons of 200 bytes or less, every request
passed, though some took a full second at 1,461 days. A faster machine may need more excuses.

### For the owner to decide
README.md or NOTES.md names each of these. I tried them, and they could hurt someone. The worst is
first. The first four start from the ticket's setup, where Gil has sent an excuse for September 8.
1. **The office can approve dates that it never saw** (open question 4). It lists the excuse, Gil
   extends it through 9999-12-31, and it approves. Alert 1 is withdrawn, 20 more absences raise no
   alert, and nothing is left waiting. Only the reply and later lists show the new date. The same
   happens if an approval is repeated without an `Idempotency-Key` after an extension, and a
   `through` in the approval's body is ignored. Should an approval name the date that was read?
2. **A bad extension can't be refused by itself** (open question 2). The excuse is approved through
   the 10th, and Gil mistypes an extension as 2062-09-11. He can't shorten it. Denying it makes the
   8th to the 10th unexcused too, and reopens alert 1. Should the approved days stand?
3. **Extending a denied excuse gets 200, but never reaches the office** (open question 3). It stays
   `denied`, and isn't in `?status=pending`. Should it wait again, or be refused?
4. **The days added to an approved excuse don't count at once** (open question 1), though the ticket
   says that alerts go by the new date. Extended through the 11th, it leaves alert 1 open until the
   office approves again. That follows SPEC.md, and I'd keep it. Do you agree?
5. **A mistyped policy merges alerts for good.** With 3 days in 5, absences on September 7 to 9 and
   October 19 to 21 have two alerts. Saving `window_days` 50, and then 5 again, leaves one alert for
   both. A third run, marked late for September 28 to 30, gets no alert of its own, and only adds to
   that one's `new_days`. Should correcting the policy part them again?
6. **Days that nobody marked can give a missing child a second alert.** With 3 days in 5, three
   absences, three unmarked days and three more absences raise two. Nothing tells the office that a
   roll wasn't taken. Should something?
7. **Correcting an absence to `present` leaves no trace.** It can withdraw an alert, and the roll
   then doesn't show who did it, or when. Should that be kept?
8. **A removed guardian's excuse goes on counting,** even one that runs through 9999, and the other
   guardian can't list it. The office can only deny all of it. Should it end at the removal?

### What I tried, on the built server
- 12,000 random edits, with kills between some, against a model of my own that follows README.md.
  It compared attendance, excuses, extensions, alerts, merges, follow-ups and attention, in small
  pages, and always agreed.
- Strangers and the wrong role, odd dates, ids, names, cursors and bodies, the largest window, and
  nine values of `TZ`. Repeated keys, also after a restart and after a guardian's removal.
- Extensions racing with each other and with an approval, 230 excuses from eight callers at once,
  and 15 kills during writes. A second server on the same data, and a journal that was damaged, cut
  short or emptied: each refuses to start.
- An upgrade from a build of the previous release, with pending, approved and denied excuses.
- Four years of 2,000 students, with 738,000 marks and 53,000 excuses. Changing the policy or a past
  day took about 0.3 s at most, and a policy up to 0.7 s beside eight readers.

## 2027-01-07, a second review, at 3e8a3e3
No new bug. I looked where the review above didn't. The code hasn't changed since, so its bug and
its eight questions still stand.

### For the owner to decide
These follow on from the eight above, with the worst first. README.md or NOTES.md gives the rule
behind each but the last. The policy is the ticket's: absent at 50%, and 3 unexcused days in 5.

9. **A part-time student who never comes may never get an alert.** A child whose one class meets on
   Tuesdays and Thursdays misses all 24 in 12 weeks. All are unexcused days, but no five school days
   hold three. Should a window count only the days on which the student has a class?
10. **A backdated move to another period hides absences.** Sam misses period 1, his only class, on
    September 7 to 11. The office moves him to a class in period 2 from the 7th. All five days
    become `present`, and alert 1 is withdrawn and needs no attention. Saving a day with "01" for
    "1" likewise drops that day's marks until it's corrected. Both get a plain 200. Should a change
    that stops marks from counting say so?
11. **Skipping the same classes every day raises no alert.** Missing three of seven equal periods
    for 60 days gives 60 `half_day`s, and no alert. Should half days add up?
12. **A child who left and enrolled again can get their old alert back.** Sam misses June 3 to 5,
    2024, leaves, and misses his first three days back in October 2026. Alert 1 then runs from 2024
    through 2026, and there's no new one. It does need attention. Should leaving end a stretch?
13. **The upgrade from marks by class can reopen a false alert.** Sam's move is backdated over three
    absences, and his new teacher marks them `present`. The upgrade counts them again, and reopens
    alert 1. Should it list the marks that it brought back, for a teacher to check?
14. **`/healthz` says `ok` while nothing can be saved.** With the data folder replaced under a
    running server, marks still got 503 half a minute later, and `/healthz` got 200. Should it fail?

### What I tried, on the built server
- 60 upgrades of random data from builds of three older releases: the first, the last with marks by
  class, and the last without follow-ups. I killed the first starts. Minutes and open alerts matched
  my own count, no excuse or alert was lost, and moving every class within its period then changed
  no alert.
- Four years of 3,000 students, a third of them absent over 10% of the time, with 1.5 million marks.
  A policy that took it to 77,000 alerts was saved in 2.5 s, and a list of alerts took 2.6 s at most.
- 128 callers on that school at once, marking, excusing, extending, deciding, listing and changing
  the policy, until a kill. None got an error, though a list took up to 10 s. No saved roll or
  decision was lost, and paging through 7,600 alerts with one `changed_at` gave each once.
- 30 classmates who each have four years of daily absences and approved excuses, with reasons of
  200 bytes. Their roll took 4 s and a policy 4.7 s, of the 10 s that those may use.
- A guardian who sends 100,000 extensions, each with its own `Idempotency-Key`. They then get 429,
  and everyone else can still write, even with a memory limit of 256 MB.
- One key used by two people or for two excuses, cursors from other lists and other families, a
  guardian listed twice, repeated JSON fields, control characters, odd `OFFICE_TOKENS`, and
  README.md's example. The log had none of the tokens or reasons that I looked for.
- Data reached through a link, a journal that can't grow, and a journal or folder that's replaced or
  removed while in use. Writes that can't be saved get 503 or 507. One mark just after the folder
  was moved got 204, and was saved in the moved folder.
