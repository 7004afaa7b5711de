// Works out how much of a reply is held up by a clause that wasn't understood.

import ./calendar { in_period, on_date, on_days }
import ./clauses { Clause }
import ./dates { may_hide_a_date }
import ./decide { Reason, Statement }
import ./offer { Offer }
import ./vocabulary { Word }

pub fn set_aside(clause: Clause, reason: Reason, offer: Offer) -> Statement {
  shifts = shifts_mentioned(clause.words, offer)
  has_doubtful_numbers = clause.has_doubtful_numbers() or may_hide_a_date(clause.words, offer)
  is_open_ended = has_doubtful_numbers or match reason {
    :ambiguous => true
    :not_offered => not is_self_contained(clause.words)
    // A day with no shifts may be there for another purpose, as in "I'll tell you on Monday".
    :unknown_words | :question | :which_shift =>
      shifts.is_empty() or not is_self_contained(clause.words)
  }

  Statement { stance: :unclear(reason), shifts, phrase: clause.phrase, is_open_ended }
}

pub fn shifts_mentioned(words: [Word], offer: Offer) -> Set<Int> {
  var shifts = Set<Int>()
  for at, word in words {
    match word {
      :number(number) | :spelled(number) if offer.has(number) => shifts.add(number)
      :range(first, last) => shifts.add_all(offer.numbers().filter(it => first <= it <= last))
      :days(days) => shifts.add_all(narrowed(on_days(offer, days), words.get(at + 1), offer))
      :date(day, month) => {
        shifts.add_all(narrowed(on_date(offer, day, month), words.get(at + 1), offer))
        if month is none and offer.has(day) { shifts.add(day) }
      }
      // After a day, a period only narrows it.
      :period(period, _) if words.get(at - 1) is not some(:days(_) | :date(..)) => {
        shifts.add_all(in_period(offer, period, :inside))
        shifts.add_all(in_period(offer, period, :partly))
      }
      else => {}
    }
  }

  shifts
}

// A day's shifts, less those that are outside the period that follows it. If that would leave
// none, the volunteer may have mistaken the time, so the whole day stays in doubt.
fn narrowed(day: Set<Int>, next: Word?, offer: Offer) -> Set<Int> {
  some(:period(period, _)) = next else return day
  inside = day.difference(in_period(offer, period, :outside))
  if inside.is_empty() { day } else { inside }
}

// Whether a clause is plainly about the shifts that it names, as "2 is my birthday" is. Any other
// might take back a yes elsewhere, as "just kidding" or "leaving at 2" does.
fn is_self_contained(clause: [Word]) -> Bool {
  // Whatever its condition says, "2 if I can leave at 3" is about shift 2.
  words = clause[..clause.find_where(word => word.is_condition()) else clause.size]

  if not words.any(word => word is :number(_) | :days(_) | :date(..)) { return false }
  if words.any(word => word is :vague | :only | :except or word.is_quantifier())
      or words.first() == :otherwise {
    return false
  }

  first_answer = words.find_where(word => word is :answer(..) | :noun) else words.size
  for at in 1..words.size {
    match (words[at - 1], words[at]) {
      // The number may be a time or a count.
      (:unknown | :verb, :number(_)) => return false
      (:number(_), :unknown) if at <= first_answer => return false
      // The unknown word may be a misspelled item in a list.
      (:unknown, next) if next.is_joiner() => return false
      (previous, :unknown) if previous.is_joiner() => return false
      else => {}
    }
  }

  true
}
