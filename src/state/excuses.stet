// What may happen to an excuse, and who may do it, in the order of its life. These rules check the
// steps in excuse_life.stet, so they mustn't call them.
part of state

fn excuse_rules(before: State, after: State, edit tx: Tx) {
  State { excuses, .. } = after
  is_office = is_by_office(tx)

  // A guardian sends it.
  sent_by_guardian = excuses.all_changes(before.excuses, (_, was, now) => match (was, now) {
    (none, some(new)) =>
      new.letter.by == tx.user_id and before.is_guardian(tx.user_id, new.letter.student)
    else => was?.letter == now?.letter
  })

  kept_sent_by_guardian =
    tx.keeps_rule("an excuse stays as the child's own guardian sent it", sent_by_guardian)
  proved require kept_sent_by_guardian

  // It waits. The harm: a guardian is told that their request is saved, and the office never finds
  // it.
  reaches_office =
    excuses.all_changes(before.excuses, (_, _, now) => is_office or now?.status() is some(:pending))
  tx.guard_rule("whatever a guardian sends or extends waits for the office", reaches_office)

  // A request may break this rule. It has a message, so that gets 409 and not 500.
  tx.guard_rule(
    "a guardian has at most 200 excuses waiting",
    excuses.count_by(it => it.pending_from, tx.user_id) <= 200,
    message: "You have too many excuses waiting for the office.",
  )

  // The office decides.
  office_decides = excuses.all_changes(
    before.excuses,
    (_, was, now) => is_office or was?.decision == now?.decision,
  )
  kept_office_decides = tx.keeps_rule("only the office decides on an excuse", office_decides)
  proved require kept_office_decides

  // The harm: an extension excuses a day that the office never saw, or undoes its approval.
  approved_as_asked = excuses.all_changes(before.excuses, (_, was, now) => {
    last = now?.approved_through()
    last == was?.approved_through() or (is_office and (last is none or last == was?.through()))
  })

  kept_approved_as_asked = tx.keeps_rule(
    "only the office changes which dates count, and it approves just those that were asked for",
    approved_as_asked,
  )
  proved require kept_approved_as_asked

  // Its last date may move, before a decision or after one.
  last_date_moves = excuses.all_changes(before.excuses, (_, was, now) => match (was, now) {
    (some(earlier), some(later)) if later.through() > earlier.through() =>
      is_extended_by_sender(earlier, later, before, tx)
    (some(earlier), some(later)) if later.through() < earlier.through() =>
      is_office and loses_just_added_days(earlier, later)
    else => was?.extension == now?.extension
  })

  kept_last_date_moves = tx.keeps_rule(
    "only its sender extends an excuse, and only the office takes off the added days",
    last_date_moves,
  )
  proved require kept_last_date_moves
}

fn is_extended_by_sender(earlier: Excuse, later: Excuse, before: State, tx: Tx) -> Bool {
  not is_by_office(tx)
    and earlier.letter.by == tx.user_id
    and before.is_guardian(tx.user_id, earlier.letter.student)
    and later.extension?.denied_through is none
}

// Whether the excuse goes back to exactly its approved date, and shows the one that was refused.
fn loses_just_added_days(earlier: Excuse, later: Excuse) -> Bool {
  later.decision == earlier.decision
    and earlier.approved_through() == some(later.through())
    and later.extension?.denied_through == some(earlier.through())
    and later.extension?.at == earlier.extension?.at
}
