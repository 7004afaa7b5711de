// What a reading has to be, given the statements that were found in its reply. These are the terms
// of read_reply's claims and name_at's, and "rule 1" and the like are in NOTES.md.

import ./choices { are_listed_apart, is_listed }
import ./clashes { are_simultaneous, share_a_moment }
import ./decide { Statement, is_firm_offer, is_plain_yes }
import ./messages { told_booked }
import ./offer { Offer, Shift }
import ./reading { Reading }
import ./times { ClockTime }
import ./vocabulary { Word }

pub spec fn is_accepted(reading: Reading, number: Int) -> Bool {
  1 <= number <= reading.decisions.size and reading.decisions[number - 1].status is :accepted
}

// A scheduler books each accepted shift, and one from each list of choices.
pub spec fn may_book(reading: Reading, number: Int) -> Bool {
  is_accepted(reading, number) or is_listed(reading.choices, number)
}

// If the numbers are the same, this is whether it may book that shift twice.
spec fn may_book_both(reading: Reading, a: Int, b: Int) -> Bool {
  (is_accepted(reading, a) and is_accepted(reading, b) and a != b)
    or (is_accepted(reading, a) and is_listed(reading.choices, b))
    or (is_listed(reading.choices, a) and is_accepted(reading, b))
    or are_listed_apart(reading.choices, a, b)
}

// Rule 1, whatever the scheduler picks.
pub spec fn books_only_firm_offers(reading: Reading, statements: [Statement]) -> Bool {
  every number: Int {
    not may_book(reading, number)
      or (1 <= number <= reading.decisions.size and is_firm_offer(statements, number))
  }
}

// Rule 2, whatever the scheduler picks.
pub spec fn books_one_of_each_either_or(reading: Reading, statements: [Statement]) -> Bool {
  every said in statements {
    said.stance is not :choice or every a in said.shifts {
      not is_accepted(reading, a) and every b in said.shifts { not may_book_both(reading, a, b) }
    }
  }
}

// Rule 3.
pub spec fn leaves_just_the_unmentioned(reading: Reading, statements: [Statement]) -> Bool {
  every i, decision in reading.decisions {
    (decision.status is :unanswered) == every said in statements { not said.shifts.has(i + 1) }
  }
}

// Rule 5, whatever the scheduler picks.
pub spec fn books_one_shift_at_a_time(reading: Reading, shifts: [Shift]) -> Bool {
  every i in 0..shifts.size {
    every j in 0..shifts.size {
      if may_book_both(reading, i + 1, j + 1) {
        not are_simultaneous(shifts[i], shifts[j]) and not share_a_moment(shifts[i], shifts[j])
      }
    }
  }
}

// Rule 6.
pub spec fn confirms_just_the_accepted(reading: Reading) -> Bool {
  numbers = range_list(1, reading.decisions.size + 1)
  told_booked(reading.confirmation.parts('\n')) == numbers.filter(it => is_accepted(reading, it))
}

// A shift is booked by a plain yes, unless that would put the volunteer in two places at once.
pub spec fn accepts_just_the_plain_yeses(
  reading: Reading,
  statements: [Statement],
  shifts: [Shift],
) -> Bool {
  every i in 0..shifts.size {
    is_accepted(reading, i + 1)
      == (is_plain_yes(statements, i + 1) and every j in 0..shifts.size {
        j == i or not is_plain_yes(statements, j + 1) or not are_simultaneous(shifts[j], shifts[i])
      })
  }
}

// Any other firm offer is left to pick, unless it overlaps an accepted shift.
pub spec fn lists_just_the_open_offers(
  reading: Reading,
  statements: [Statement],
  shifts: [Shift],
) -> Bool {
  (every choice in reading.choices { not choice.is_empty() })
    and (every i, decision in reading.decisions {
      is_listed(reading.choices, i + 1) == (decision.status is :choice)
    })
    and every i in 0..shifts.size {
      is_listed(reading.choices, i + 1)
        == (is_firm_offer(statements, i + 1) and every j in 0..shifts.size {
          not (is_accepted(reading, j + 1) and are_simultaneous(shifts[j], shifts[i]))
        })
    }
}

// Rule 7, for the words of one name.
pub spec fn names_just_what_fits(named: Set<Int>, words: [Word], offer: Offer) -> Bool {
  (every number in named { 1 <= number <= offer.shifts.size })
    and every i, shift in offer.shifts { is_rightly_named(named.has(i + 1), words, shift, i + 1) }
}

// A part of the day may leave out a shift that fits the other words.
pub spec fn is_rightly_named(is_named: Bool, words: [Word], shift: Shift, number: Int) -> Bool {
  if is_named {
    every word in words { fits(word, shift, number) }
  } else {
    any word in words { word is :period(..) or not fits(word, shift, number) }
  }
}

pub spec fn fits(word: Word, shift: Shift, number: Int) -> Bool {
  match word {
    :days(days) => days.first <= shift.date.weekday() <= days.last
    :date(day, month) => shift.date.day == day and (month else shift.date.month) == shift.date.month
    :time(hours) => shows(hours.start, shift.start)
      and if hours.end is some(end) { shows(end, shift.end) }
    :task(shifts) => shifts.value.has(number)
    else => true
  }
}

spec fn shows(time: ClockTime, minute: Int) -> Bool {
  time.minute == minute.floor_mod(if time.is_either_half { 720 } else { 1440 })
}
