// An excuse, which days it covers, and each step that it can take.
//
// Its last date is in four fields. `Letter.through` is the one that was first sent, and never
// changes. This shows the other three, for an excuse that's sent through the 8th:
//
//                         Extension    Extension         Decision
//   Step                  .through     .denied_through   .extended_through   Asks for   Covers
//   sent                  -            -                 -                   8          nothing
//   approved              -            -                 -                   8          to 8
//   extended to 10        10           -                 -                   10         to 8
//   approved              10           -                 10                  10         to 10
//   extended to 15        15           -                 10                  15         to 10
//   without_added_days    10           15                10                  10         to 10
//   extended to 12        12           -                 10                  12         to 10
//   denied                12           -                 12                  12         nothing
//
// So what it asks for is `through()`, which reads the extension, and what it covers is
// `approved_through()`, which reads the decision. `denied_through` is only there to be shown.
import error
import json { Json }
import time { Date }
import ./state { PeriodName }

pub type ExcuseReason = Text where 1 <= it.size <= 2_000
pub type PeriodNames = List<PeriodName> where 1 <= it.size <= 50

// What a guardian first sent. Without `periods`, it's for whole days.
pub data Letter {
  student: Text,
  from: Date,
  through: Date,
  periods: PeriodNames?,
  reason: ExcuseReason,
  by: Text,
  at: Moment,
}

// A last date in place of the letter's. Only the latest is kept.
pub data Extension { through: Date, at: Moment, denied_through: Date? = none }

// `extended_through` is how far the excuse had been extended when the office decided, if at all.
pub data Decision { is_approved: Bool, by: Text, at: Moment, extended_through: Date? = none }

pub data Excuse { letter: Letter, decision: Decision?, extension: Extension? = none }

// The last date that the guardian asks for.
pub fn Excuse.through(self) -> Date { @extension?.through else @letter.through }

// The last date that counts. It's earlier than `through()` while an extension waits for the office.
pub fn Excuse.approved_through(self) -> Date? {
  decision = try @decision
  if decision.is_approved { decision.extended_through else @letter.through } else { none }
}

// This is what `covers` is checked against, so it mustn't call `approved_through`. It doesn't look
// at `extension`, which the guardian may have changed since the approval.
pub spec fn Excuse.is_approved_for(self, date: Date, period: Str) -> Bool {
  decision = @decision else return false
  last = decision.extended_through else @letter.through
  if not decision.is_approved or date < @letter.from or date > last { return false }

  named = @letter.periods else return true
  any name in named { name == period }
}

pub type ExcuseStatus = pending | approved | denied
pub ExcuseStatus is Json

pub fn Excuse.status(self) -> ExcuseStatus {
  decision = @decision else return :pending
  if not decision.is_approved { return :denied }

  if @approved_through() == some(@through()) { :approved } else { :pending }
}

pub fn Excuse.covers(self, date: Date, period: Str) -> Bool {
  claim result == @is_approved_for(date, period)

  @approved_through() is some(last)
    and @letter.from <= date <= last
    and (@letter.periods is none
      or @letter.periods is some(periods) and periods.any(name => name == period))
}

// This leaves any decision as it is, so the added days count only once the office approves them.
pub fn Excuse.extended(self, through: Date, at: Moment) -> Excuse {
  if @status() is :denied {
    fail error.conflict(
      "the office has denied that excuse, so send a new excuse",
      code: "excuse_denied",
    )
  }

  if through <= @through() {
    fail error.conflict("through has to be after the excuse's last date", code: "not_later")
  }

  Excuse { ..self, extension: Extension { through, at } }
}

// `named` is the last date that the office read. Without one, it's the date that the excuse was
// first sent with, so that no approval takes in an extension by accident.
pub fn Excuse.approved(self, named: Date?, by: Str, at: Moment) -> Excuse {
  claim succeeds == (@through() == (named else @letter.through))
  claim if succeeds { result.status() is :approved }

  // The harm: a day counts that the office never saw.
  claim every date: Date, period: Text {
    if succeeds and result.is_approved_for(date, period) { date <= (named else @letter.through) }
  }

  if @through() != (named else @letter.through) {
    fail error.conflict(
      "read the excuse again, and send the last date that it has now as through",
      code: "excuse_changed",
    )
  }

  @decided(is_approved: true, by, at)
}

pub fn Excuse.denied(self, by: Str, at: Moment) -> Excuse { @decided(is_approved: false, by, at) }

// The office may change its mind. Repeating a decision keeps the record of who made it first.
fn Excuse.decided(self, is_approved: Bool, by: Str, at: Moment) -> Excuse {
  wanted: ExcuseStatus = if is_approved { :approved } else { :denied }
  if @status() == wanted { return self }

  extended_through = @extension?.through
  Excuse { ..self, decision: Decision { is_approved, by, at, extended_through } }
}

// The office denies an extension, and the approval stands.
pub fn Excuse.without_added_days(self) -> Excuse {
  claim succeeds
    == (@extension is some(asked) and @approved_through() is some(last) and last < asked.through)
  claim if succeeds { result.status() is :approved }

  // The harm: a day that was approved stops counting, or one that was refused starts to.
  claim every date: Date, period: Text {
    if succeeds {
      result.is_approved_for(date, period) == @is_approved_for(date, period)
    }
  }

  if @extension is some(asked) and @approved_through() is some(last) and last < asked.through {
    return Excuse {
      ..self,
      extension: Extension { ..asked, through: last, denied_through: asked.through },
    }
  }

  fail error.conflict(
    "that isn't an approved excuse with added days waiting",
    code: "no_added_days",
  )
}
