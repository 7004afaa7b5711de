// Works out which shifts fit a name that has a task or a clock time, such as "packing on Friday" or
// "Sat 9am".

import time
import ./calendar { Period, fit, is_date }
import ./offer { Offer, Shift }
import ./rules { fits, is_rightly_named, names_just_what_fits }
import ./vocabulary { Word }

pub data Name {
  words: List<Word>,
  // The shifts that fit all of it.
  shifts: Set<Int>,
  // All the shifts of its day or date, if it has one.
  days: Set<Int>?,
  has_number: Bool = false,
}

// Returns the name that the words begin with, if it has a task or a time.
pub fn name_at(words: [Word], offer: Offer) -> Name? {
  claim if result is some(name) { names_just_what_fits(name.shifts, name.words, offer) }

  own = words.first_items(name_size(words))
  if own.any(word => word.is_task_or_time()) { Name.new(own, offer) } else { none }
}

fn Name.new(words: [Word], offer: Offer) -> Name {
  days = words.filter(word => word.names_a_day())
  Name {
    words,
    shifts: shifts_fitting(words, offer),
    days: if days.is_empty() { none } else { shifts_fitting(days, offer) },
  }
}

// Every name among the words that has a task or a time, and each day or date besides.
pub fn names_in(words: [Word], offer: Offer) -> List<Name> {
  var names = List<Name>(), at = 0
  while at < words.size {
    own = words[at..].first_items(name_size(words[at..]))
    if own.any(word => word.is_task_or_time() or word.names_a_day()) {
      names.push(Name.new(own, offer))
    }

    at += max(own.size, 1)
  }

  names
}

// Whether a question or a goodbye has to be held for its names, though it answers nothing.
pub fn has_a_name_in_doubt(words: [Word], offer: Offer) -> Bool {
  if not words.any(word => word.is_task_or_time()) { return false }
  names = names_in(words, offer)
  names.any(name => name.has_task_or_time() and name.shifts.is_empty())
    or may_reach_another_day(names, offer)
}

type Slot = weekday | date | period | time | task

fn slot_of(word: Word) -> Slot? {
  match word {
    :days(_) => :weekday
    :date(..) => :date
    :period(..) => :period
    :time(_) => :time
    :task(_) => :task
    else => none
  }
}

// A name has at most one word of each kind, in any order.
pub fn name_size(words: [Word]) -> Size {
  for at, word in words {
    is_inside = match word {
      :noun => words.get(at - 1)?.is_task_or_time() == true
      // As in "Saturday, Jan 16".
      :gloss => words.get(at - 1) is some(:days(_)) and words.get(at + 1) is some(:date(..))
      else => slot_of(word) is some(slot) and not words[..at].any(it => slot_of(it) == slot)
    }

    if not is_inside { return at }
  }

  words.size
}

pub fn shifts_fitting(words: [Word], offer: Offer) -> Set<Int> {
  claim names_just_what_fits(result, words, offer)

  var shifts = Set<Int>()
  for index, shift in offer.shifts {
    invariant every number in shifts { 1 <= number <= index }
    invariant every i in 0..index {
      is_rightly_named(shifts.has(i + 1), words, offer.shifts[i], i + 1)
    }

    if words.all(word => allows(word, shift, index + 1)) { shifts.add(index + 1) }
  }

  shifts
}

fn allows(word: Word, shift: Shift, number: Int) -> Bool {
  claim if word is not :period(..) { result == fits(word, shift, number) }

  match word {
    :days(days) => days.has(shift.date)
    :date(day, month) => is_date(shift.date, day, month)
    :period(period, _) => fit(shift, period) is not :outside
    :time(hours) => hours.fits(shift)
    :task(shifts) => shifts.value.has(number)
    else => true
  }
}

// Makes one name of a first and a second, as in "2 (sorting)", or returns none if they disagree.
// One with no task or time may mean all of its shifts, so "Saturday (sorting)" mustn't narrow it.
pub fn Name.joined(self, second: Name) -> Name? {
  shifts = @shifts.intersection(second.shifts)
  is_narrowed = (not @has_task_or_time() and shifts != @shifts)
    or (not second.has_task_or_time() and shifts != second.shifts)
  if shifts.is_empty() or is_narrowed { return none }

  Name {
    words: @words + second.words,
    shifts,
    days: @days else second.days,
    has_number: @has_number or second.has_number,
  }
}

pub fn Name.period(self) -> Period? {
  some(:period(period, _)) = @words.first_where(word => word is :period(..)) else return none
  period
}

// "Saturday sorting" is about one Saturday, unlike "sorting on Saturdays".
pub fn Name.is_about_one_week(self) -> Bool {
  @days is not none and not @words.any(word => word is :days(days) and days.is_plural)
}

pub fn Name.has_task_or_time(self) -> Bool { @words.any(word => word.is_task_or_time()) }

pub fn Name.has_time(self) -> Bool { @words.any(word => word is :time(_)) }

// Whether it has no day, date or number of its own.
pub fn Name.is_loose(self) -> Bool { @days is none and not @has_number }

// What a loose name is made of. All other names are of one more kind, which has none of these.
pub data Kind { has_task: Bool = false, has_time: Bool = false, has_period: Bool = false }

pub fn Name.kind(self) -> Kind {
  if not @is_loose() { return Kind {} }
  Kind {
    has_task: @words.any(word => word is :task(_)),
    has_time: @has_time(),
    has_period: @period() is not none,
  }
}

// In "sorting on Thursday and Saturday", the task may go with Saturday too. That doesn't matter if
// all of Saturday's shifts have it, or if Saturday has a task of its own. The same goes for a time.
pub fn may_reach_another_day(list: [Name], offer: Offer) -> Bool {
  days = list.filter(name => name.days is not none)
  for slot in [Slot.task, Slot.time] {
    var others = Set<Int>()
    for name in days {
      if name.words_in(slot).is_empty() and not name.has_number { others.add_all(name.shifts) }
    }

    if days.any(name => not shifts_fitting(name.words_in(slot), offer).has_all(others)) {
      return true
    }
  }

  false
}

fn Name.words_in(self, slot: Slot) -> List<Word> { @words.filter(word => slot_of(word) == slot) }

// Whether a shift that it doesn't name is under way at some moment of its time. Someone who can't
// do 11am may not manage 9am to noon either.
pub fn Name.cuts_into_another_shift(self, offer: Offer) -> Bool {
  if not @has_time() { return false }

  named = @shifts.map(number => copy offer.shift(number))
  dates = Set.of(named.map(shift => shift.date.day_number()))
  stretches =
    @words.flat_map(word => if word is :time(hours) { hours.stretches(named) } else { [] })

  for index, shift in offer.shifts {
    if @shifts.has(index + 1) { continue }
    for day in stretches.flat_map(stretch => stretch.days_meeting(shift)) {
      date = shift.date.plus_days(day) else continue
      if dates.has(date.day_number()) or @covers(date) { return true }
    }
  }

  false
}

// Whether its time is about this date, even if none of its shifts is on it.
fn Name.covers(self, date: time.Date) -> Bool {
  days = @words.filter(word => word.names_a_day())
  if @has_number or days.is_empty() { return @is_loose() }
  days.all(word => match word {
    :days(weekdays) => weekdays.has(date)
    :date(day, month) => is_date(date, day, month)
    else => true
  })
}
