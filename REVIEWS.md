# Reviews

## 2027-01-07, at 627f81d
One minor bug, at the edge of the size limit. I found no wrong attendance or alert, no leak and no
lost data.

### Bug: a child who is within the four-year limit gets 422
**Input.** Four years of 180 school days, each with seven periods of 45 minutes. Sam is marked absent
from all of them. Each of his two guardians sends an excuse for each day, with the seven `periods`
and a `reason` of 2,000 bytes, and the office approves all 1,440. Then do either of these:
- The office replaces his schedule from the first day, with the same classes in another order.
- The first excuse is extended through the last day, and the office approves or denies it.

**The right answer** is 200. README.md and NOTES.md say that the service holds four years of one
child's daily absences and excuses, and README.md allows 422 only with "far more".

**What it did.** On an otherwise idle server from `stet build`, 6 of 10 schedule changes and 8 of 13
decisions got 422 `over_cpu` after 1 second, and saved nothing. With one guardian and 1,461 school
days in a row, all five schedule changes and all five approvals got it.

It's minor, since few families would write so much. With reasons of 200 bytes or less, every request
passed, though some took a full second at 1,461 days. A faster machine may need more excuses.

### For the owner to decide
README.md or NOTES.md names each of these. I tried them, and they could hurt someone. The worst is
first. The first four start from the ticket's setup, where Gil has sent an excuse for September 8.
1. **The office can approve dates that it never saw** (open question 4). It lists the excuse, Gil
   extends it through 9999-12-31, and it approves. Alert 1 is withdrawn, 20 more absences raise no
   alert, and nothing is left waiting. Only the reply and later lists show the new date. The same
   happens if an approval is repeated without an `Idempotency-Key` after an extension, and a
   `through` in the approval's body is ignored. Should an approval name the date that was read?
2. **A bad extension can't be refused by itself** (open question 2). The excuse is approved through
   the 10th, and Gil mistypes an extension as 2062-09-11. He can't shorten it. Denying it makes the
   8th to the 10th unexcused too, and reopens alert 1. Should the approved days stand?
3. **Extending a denied excuse gets 200, but never reaches the office** (open question 3). It stays
   `denied`, and isn't in `?status=pending`. Should it wait again, or be refused?
4. **The days added to an approved excuse don't count at once** (open question 1), though the ticket
   says that alerts go by the new date. Extended through the 11th, it leaves alert 1 open until the
   office approves again. That follows SPEC.md, and I'd keep it. Do you agree?
5. **A mistyped policy merges alerts for good.** With 3 days in 5, absences on September 7 to 9 and
   October 19 to 21 have two alerts. Saving `window_days` 50, and then 5 again, leaves one alert for
   both. A third run, marked late for September 28 to 30, gets no alert of its own, and only adds to
   that one's `new_days`. Should correcting the policy part them again?
6. **Days that nobody marked can give a missing child a second alert.** With 3 days in 5, three
   absences, three unmarked days and three more absences raise two. Nothing tells the office that a
   roll wasn't taken. Should something?
7. **Correcting an absence to `present` leaves no trace.** It can withdraw an alert, and the roll
   then doesn't show who did it, or when. Should that be kept?
8. **A removed guardian's excuse goes on counting,** even one that runs through 9999, and the other
   guardian can't list it. The office can only deny all of it. Should it end at the removal?

### What I tried, on the built server
- 12,000 random edits, with kills between some, against a model of my own that follows README.md.
  It compared attendance, excuses, extensions, alerts, merges, follow-ups and attention, in small
  pages, and always agreed.
- Strangers and the wrong role, odd dates, ids, names, cursors and bodies, the largest window, and
  nine values of `TZ`. Repeated keys, also after a restart and after a guardian's removal.
- Extensions racing with each other and with an approval, 230 excuses from eight callers at once,
  and 15 kills during writes. A second server on the same data, and a journal that was damaged, cut
  short or emptied: each refuses to start.
- An upgrade from a build of the previous release, with pending, approved and denied excuses.
- Four years of 2,000 students, with 738,000 marks and 53,000 excuses. Changing the policy or a past
  day took about 0.3 s at most, and a policy up to 0.7 s beside eight readers.
