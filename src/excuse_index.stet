// Finds the approved excuses for a student's day, without reading all of theirs.
//
// They're indexed by student and last approved day, so those that have ended are easy to skip.
// Those that haven't begun aren't, and there may be one for every later day. So they're split in
// two:
// - A brief excuse that covers a day ends soon after it, and only those that do are read.
// - A long one is read for every day until it ends, but few of those fit in four years.
import time { Date, DayNumber }
import server/store
import ./excuse_life { Excuse }
import ./state { Period }

// A brief excuse is approved for at most this many days.
const brief_days = 14

pub data ExcuseIndexes {
  brief: store.Index<(Text, Int)>,
  long: store.Index<(Text, Int)>,
  pending_from: store.Index<Text>,  // by guardian
}

pub ExcuseIndexes is store.Indexes<Text, Excuse> {
  fn add_keys(edit self, _id: Text, excuse: Excuse) {
    if excuse.approved_through() is some(last) {
      key: (Text, Int) = (excuse.letter.student, last.day_number())
      is_brief = last.day_number() - excuse.letter.from.day_number() < brief_days
      if is_brief { @brief.add(key) } else { @long.add(key) }
    }

    if excuse.status() is :pending { @pending_from.add(excuse.letter.by) }
  }
}

pub type Excuses = store.Table<Text, Excuse, store.InMemory, ExcuseIndexes>

pub spec fn has_approved_excuse(excuses: Excuses, student: Str, date: Date, period: Str) -> Bool {
  any (_, excuse) in excuses.entries() {
    excuse.letter.student == student and excuse.is_approved_for(date, period)
  }
}

// These are read for every day that's added up, so a guardian mustn't be able to add to them.
spec fn are_approved(ids: [Text], excuses: Excuses, student: Str) -> Bool {
  every id in ids {
    excuses.row(id) is some(excuse)
      and excuse.letter.student == student
      and excuse.decision?.is_approved == true
  }
}

fn brief_excuses_ending_soon(excuses: Excuses, student: Str, day: DayNumber) -> List<Text> {
  claim are_approved(result, excuses, student)

  not_ended = excuses.all_by(it => it.brief).under(student).from((student, day))
  not_ended.before((student, day + brief_days)).keys()
}

fn long_excuses_not_ended(excuses: Excuses, student: Str, day: DayNumber) -> List<Text> {
  claim are_approved(result, excuses, student)

  excuses.all_by(it => it.long).under(student).from((student, day)).keys()
}

// Returns the names of the periods that an approved excuse covers. Years of excuses may overlap, so
// this copies none of them, passes over a period once it's found, and stops as soon as it can.
pub fn excused_periods(excuses: Excuses, student: Str, date: Date, periods: [Period]) -> List<Str> {
  from periods
  claim every name in result { has_approved_excuse(excuses, student, date, name) }
  claim if brief_excuses_ending_soon(excuses, student, date.day_number()) returns brief
      and long_excuses_not_ended(excuses, student, date.day_number()) returns long {
    every id in brief + long {
      every period in periods {
        if excuses.row(id) is some(excuse) and excuse.is_approved_for(date, period.name) {
          result.has(period.name)
        }
      }
    }
  }

  day = date.day_number()
  ids = brief_excuses_ending_soon(excuses, student, day)
    + long_excuses_not_ended(excuses, student, day)
  var excused = List<Str>(), is_found = List.filled(periods.size, false)
  excused.reserve(periods.size)
  for id in ids {
    invariant excused.size == is_found.count(each => each)
    invariant every i in 0..periods.size {
      if is_found[i] { excused.has(periods[i].name) }
    }

    _ = excuses.read(id, excuse => {
      if date < excuse.letter.from { return }

      for at, period in periods {
        if not is_found[at] and excuse.covers(date, period.name) {
          is_found[at] = true
          excused.push(period.name)
        }
      }
    })

    if excused.size == periods.size { break }
  }

  excused
}
