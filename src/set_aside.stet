// Works out what a clause that wasn't understood is about, and how much of the reply it holds up.

import ./calendar { in_period, on_date, on_days }
import ./clauses { Clause }
import ./decide { Reason, Statement }
import ./doubts { has_a_doubt_that_holds }
import ./names { has_a_name_in_doubt, names_in, name_at, shifts_fitting }
import ./offer { Offer }
import ./vocabulary { Word }

pub fn set_aside(clause: Clause, reason: Reason, offer: Offer) -> Statement {
  shifts = shifts_mentioned(clause.words, offer)
  is_held =
    has_a_doubt_that_holds(clause, offer) or is_held_for_its_names(clause.words, reason, offer)
  is_open_ended = is_held or match reason {
    :unknown_words | :ambiguous => true
    :not_offered => not is_self_contained(clause.words)
    // A day with no shifts may be there for another purpose, as in "Monday?".
    :question | :which_shift => shifts.is_empty() or not is_self_contained(clause.words)
  }

  Statement { stance: :unclear(reason), shifts, phrase: clause.phrase, is_open_ended }
}

// An unclear task or time is held, unless it's just a question about shifts that it plainly names.
fn is_held_for_its_names(words: [Word], reason: Reason, offer: Offer) -> Bool {
  if reason is not :question { return words.any(word => word.is_task_or_time()) }
  has_a_name_in_doubt(words, offer) or may_refuse_part_of_a_shift(words, offer)
}

// A question may be a refusal, as in "can't do 11am?" and "11am? No".
fn may_refuse_part_of_a_shift(words: [Word], offer: Offer) -> Bool {
  words.any(word => word is :time(_))
    and names_in(words, offer).any(name => name.cuts_into_another_shift(offer))
}

pub fn shifts_mentioned(words: [Word], offer: Offer) -> Set<Int> {
  var shifts = Set<Int>(), name_end = 0
  for at, word in words {
    if at < name_end { continue }

    // If a name fits no shift, any of its words may be the mistake.
    if name_at(words[at..], offer) is some(name) and not name.shifts.is_empty() {
      shifts.add_all(name.shifts)
      name_end = at + name.words.size
      continue
    }

    match word {
      :number(number) | :spelled(number) if offer.has(number) => shifts.add(number)
      :range(first, last) => shifts.add_all(offer.numbers().filter(it => first <= it <= last))
      :days(days) => shifts.add_all(narrowed(on_days(offer, days), words.get(at + 1), offer))
      :date(day, month) => {
        shifts.add_all(narrowed(on_date(offer, day, month), words.get(at + 1), offer))
        if month is none and offer.has(day) { shifts.add(day) }
      }
      _ if word.is_task_or_time() => shifts.add_all(shifts_fitting([word], offer))
      // After a day, a period only narrows it.
      :period(period, _) if words.get(at - 1) is not some(:days(_) | :date(..)) => {
        shifts.add_all(in_period(offer, period, :inside))
        shifts.add_all(in_period(offer, period, :partly))
      }
      else => {}
    }
  }

  shifts
}

// The words of a clause that wasn't understood, less any that it seems to refuse or say goodbye
// with.
pub fn seemingly_offered(words: [Word]) -> List<Word> {
  var offered = List<Word>(), list_start = 0, is_refusing = false
  for at, word in words {
    if word is :goodbye { break }
    if word is :except { is_refusing = not is_refusing }
    if word is :answer(answer, _) {
      leads_a_list = word.leads_a_list(words.get(at + 1))
      if answer is :no and not leads_a_list { offered.truncate(list_start) }
      (list_start, is_refusing) = (offered.size, answer is :no and leads_a_list)
    }

    if not is_refusing { offered.push(word) }
  }

  offered
}

// A day's shifts, less those that are outside the period that follows it. If that would leave
// none, the volunteer may have mistaken the time, so the whole day stays in doubt.
fn narrowed(day: Set<Int>, next: Word?, offer: Offer) -> Set<Int> {
  some(:period(period, _)) = next else return day
  inside = day.difference(in_period(offer, period, :outside))
  if inside.is_empty() { day } else { inside }
}

// Whether a clause of known words is plainly about the shifts that it names, as "2?" is. Any other
// might take back a yes elsewhere, as "just 2?" does.
fn is_self_contained(clause: [Word]) -> Bool {
  // Whatever follows its condition, "2 if needed or any other?" is about shift 2.
  words = clause[..clause.find_where(word => word.is_condition()) else clause.size]

  words.any(word => word is :number(_) or word.names_a_day() or word.is_task_or_time())
    and not words.any(word => word is :only | :except or word.is_quantifier())
    and words.first() != :otherwise
}
