// Works out which shifts fit a name that has a task, such as "packing on Friday".

import ./calendar { Period, in_period, on_date, on_days }
import ./offer { Offer }
import ./vocabulary { Word }

pub data Name {
  words: List<Word>,
  // The shifts that fit all of it.
  shifts: Set<Int>,
  // All the shifts of its day or date, if it has one.
  days: Set<Int>?,
  has_number: Bool = false,
}

// Returns the name that the words begin with, if it has a task.
pub fn name_at(words: [Word], offer: Offer) -> Name? {
  own = words.first_items(name_size(words))
  if not own.any(word => word.is_task_or_time()) { return none }

  days = own.filter(word => word.names_a_day())
  Name {
    words: own,
    shifts: shifts_fitting(own, offer),
    days: if days.is_empty() { none } else { shifts_fitting(days, offer) },
  }
}

type Slot = weekday | date | period | task

fn slot_of(word: Word) -> Slot? {
  match word {
    :days(_) => :weekday
    :date(..) => :date
    :period(..) => :period
    :task(_) => :task
    else => none
  }
}

// A name has at most one word of each kind, in any order.
fn name_size(words: [Word]) -> Size {
  for at, word in words {
    is_inside = match word {
      :noun => words.get(at - 1)?.is_task_or_time() == true
      // As in "Saturday, Jan 16".
      :gloss => words.get(at - 1) is some(:days(_)) and words.get(at + 1) is some(:date(..))
      else => slot_of(word) is some(slot) and not words[..at].any(it => slot_of(it) == slot)
    }

    if not is_inside { return at }
  }

  words.size
}

pub fn shifts_fitting(words: [Word], offer: Offer) -> Set<Int> {
  var shifts = offer.numbers()
  for word in words {
    match word {
      :days(days) => shifts.retain_all(on_days(offer, days))
      :date(day, month) => shifts.retain_all(on_date(offer, day, month))
      :period(period, _) => shifts.remove_all(in_period(offer, period, :outside))
      :task(with_task) => shifts.retain_all(with_task.value)
      else => {}
    }
  }

  shifts
}

pub fn Name.period(self) -> Period? {
  some(:period(period, _)) = @words.first_where(word => word is :period(..)) else return none
  period
}

// "Saturday sorting" is about one Saturday, unlike "sorting on Saturdays".
pub fn Name.is_about_one_week(self) -> Bool {
  @days is not none and not @words.any(word => word is :days(days) and days.is_plural)
}

pub fn Name.has_task_or_time(self) -> Bool { @words.any(word => word.is_task_or_time()) }
