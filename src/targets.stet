// Works out which shifts a list such as "1, 2 and Saturday morning" names.

import ./calendar { Period, are_in_one_week, in_period, on_date, on_days, starts_at_hour }
import ./cursor { Cursor }
import ./decide { Reason }
import ./names { Name, may_reach_another_day, name_at }
import ./offer { Offer }
import ./vocabulary { Word }

pub data Target {
  // The words that it was read from.
  words: List<Word> = [],
  by_number: Set<Int> = Set(),
  // Those that are named as part of a day or another group.
  by_group: Set<Int> = Set(),
  // The shifts of each day, date or part of a day that it lists.
  groups: List<Set<Int>> = [],
  // Every entry of its list, if any has a task or a time. Exceptions aren't taken out of these.
  names: List<Name> = [],
  // It names only parts of the day, as "mornings" does.
  is_loose: Bool = false,
  is_plural: Bool = false,
  // At most one of its shifts is meant.
  is_choice: Bool = false,
  // It's just "either" or "any", which may refer to shifts that are named elsewhere.
  is_unnamed: Bool = false,
  // It leaves out whatever the reply names elsewhere, as "the rest" does.
  is_rest: Bool = false,
  // It begins with "all", "both", "any" or the like.
  is_quantified: Bool = false,
  // It has an "all" or a "both".
  is_total: Bool = false,
  // It has an "only" or a "just".
  is_only: Bool = false,
}

pub fn Target.shifts(self) -> Set<Int> { @by_number.union(@by_group) }

pub spec fn Target.has(self, number: Int) -> Bool {
  @by_number.has(number) or @by_group.has(number)
}

// One entry in a list. It means the shifts that match all of its fields.
data Item {
  numbers: Set<Int>?,
  days: Set<Int>?,
  period: Period?,
  // Its period is "mornings", say, and not "morning".
  is_plural: Bool = false,
  // It's given if the entry has a task or a time, and settles which shifts are meant.
  name: Name? = none,
}

pub fn Target.without(take self, shifts: Set<Int>) -> Target {
  Target {
    ..self,
    by_number: @by_number.difference(shifts),
    by_group: @by_group.difference(shifts),
    groups: @groups.map(group => group.difference(shifts)),
  }
}

pub fn Target.within(self, shifts: Set<Int>) -> Target { @without(@shifts().difference(shifts)) }

// Reads a list, along with any word before or after it that says how many of its shifts are meant.
pub fn read_target(edit cursor: Cursor, offer: Offer) -> Target fails Reason {
  cursor.set_mark()
  starts_with_only = cursor.accept(:only)
  leading = read_quantifier(edit cursor)
  everything = Target { by_group: offer.numbers(), is_plural: true }

  var target = if cursor.accept(:rest) {
    // "The rest on Saturday" isn't the rest of the offer.
    if cursor.sees_shifts() { fail Reason.which_shift }
    Target { ..everything, is_rest: true }
  } else if cursor.sees_shifts() {
    read_list(edit cursor, offer, is_quantified: leading is not none)
  } else if leading is not none {
    Target { ..everything, is_loose: true, is_unnamed: leading == :any_one }
  } else {
    fail Reason.ambiguous
  }

  size = target.shifts().size
  match leading else read_quantifier(edit cursor) {
    some(:any_one) => target.is_choice = target.is_choice or size > 1
    some(:both) if size != 2 => fail Reason.which_shift
    // "Yes 2 all" is short for "yes to all".
    some(:all) if size == 1 and leading is none => fail Reason.which_shift
    some(_) => target.is_total = true
    none => {}
  }

  target.is_only = cursor.accept(:only) or starts_with_only
  target.words = cursor.since_mark()

  // The number in "Friday and Saturday, 1 only" may be a count.
  has_days = not target.by_group.is_empty()
  if target.is_only and has_days and not target.by_group.has_all(target.by_number) {
    fail Reason.which_shift
  }

  target
}

fn read_quantifier(edit cursor: Cursor) -> Word? {
  word = try cursor.peek()
  if word is not :any_one | :all | :both { return none }
  cursor.advance()
  word
}

fn read_list(edit cursor: Cursor, offer: Offer, is_quantified: Bool) -> Target fails Reason {
  opening = (cursor.peek(), cursor.peek(1))
  is_spelled = cursor.peek() is some(:spelled(_))

  var items = List<Item>(), has_or = false, is_gloss = false
  var named = Set<Int>(), named_count = 0

  // How many of the last items still await a second name, as in "1 and 3 (front desk and packing)".
  var awaiting = 0
  loop {
    item = read_item(edit cursor, offer, items.last())
    if is_gloss and (item.name is not none or items.last()?.name is not none) {
      first = items.find_last_where(it => it.joined(item, offer) is not none)
      awaiting = items.size - (first else fail Reason.which_shift)
    } else if is_gloss {
      // If 1 is on Thursday, half of "1 (Friday)" is a mistake.
      named.add_all(shifts_of(items[named_count..], offer))
      named_count = items.size
      if not named.has_any(item.shifts(offer)) { fail Reason.which_shift }
    }

    if awaiting > 0 {
      at = items.size - awaiting
      items[at] = items[at].joined(item, offer) else fail Reason.which_shift
      awaiting -= 1
    } else {
      items.push(item)
    }

    joiners = cursor.joiners()
    if not cursor.sees_shifts(joiners.size) { break }
    cursor.advance(joiners.size)
    has_or = has_or or joiners.has(:otherwise)
    is_gloss = joiners.has(:gloss)

    if (cursor.peek() is some(:spelled(_))) != is_spelled { fail Reason.which_shift }

    // In "Saturday 2", the number could be a shift, a date or a time.
    is_day_next = cursor.peek() is some(:days(_))
    if joiners.is_empty() and item.numbers is none and not is_day_next { fail Reason.which_shift }
  }

  may_be_a_count = match opening {
    // "I can do two" and "one or two" may be counts, but "two and three" can't be.
    (some(:spelled(_)), _) => items.size == 1 or has_or
    (some(:number(_)), _) if is_quantified and items.size == 1 => true
    (some(:number(number)), some(:comma)) => may_count(number, items[1..], offer)
    else => false
  }

  if may_be_a_count or awaiting > 0 { fail Reason.which_shift }

  // An "or" anywhere makes the whole list a choice, since "1 and 2 or 3" can be grouped two ways.
  Target { ..target_of(items, offer), is_choice: has_or, is_quantified }
}

// Whether a number may say how many items follow it, as in "2, Thursday and Saturday". In
// "2, 3 and 5", it's the first of some numbers in order.
fn may_count(number: Int, items: [Item], offer: Offer) -> Bool fails Reason {
  is_in_order = items.first()?.numbers is some(next) and next.all(it => it > number)
  items.size == number and not is_in_order and not shifts_of(items, offer).has(number)
}

fn read_item(edit cursor: Cursor, offer: Offer, previous: Item?) -> Item fails Reason {
  has_noun = cursor.peek() is some(:noun)
  numbers = read_numbers(edit cursor, offer)
  if name_at(cursor.remaining(), offer) is some(name) {
    cursor.advance(name.words.size)
    return item_of(with_numbers(name, numbers, has_noun), offer)
  }

  var days = read_days(edit cursor, offer)
  some(:period(period, needs_day)) = cursor.peek() else return Item { numbers, days, period: none }
  cursor.advance()

  // "Friday morning and evening" is all about Friday, but "Friday morning and evenings" may not be.
  if days is none and previous is some(earlier) and earlier.period is not none {
    if not needs_day and not earlier.is_plural { fail Reason.which_shift }
    days = earlier.days
  }

  // "2 in the afternoon" may be a time, and "Morning!" a greeting.
  if numbers is not none or (needs_day and days is none) { fail Reason.which_shift }
  Item { numbers, days, period, is_plural: not needs_day }
}

// The number in "2 sorting shifts" may be a count, and those in "2-4 sorting" may be hours.
fn with_numbers(take name: Name, numbers: Set<Int>?, has_noun: Bool) -> Name fails Reason {
  shifts = numbers else return name
  if name.period() is not none or (name.words.has(:noun) and not has_noun) {
    fail Reason.which_shift
  }

  if not name.shifts.has_all(shifts) { fail Reason.not_offered }
  Name { ..name, shifts, has_number: true }
}

fn item_of(take name: Name, offer: Offer) -> Item fails Reason {
  if name.shifts.is_empty() { fail Reason.not_offered }

  period = name.period()
  is_partly_in = period is some(part) and name.shifts.has_any(in_period(offer, part, :partly))
  is_in_two_weeks = name.is_about_one_week() and not are_in_one_week(offer, name.shifts)
  if is_partly_in or is_in_two_weeks { fail Reason.which_shift }

  Item { numbers: if name.has_number { name.shifts } else { none }, days: name.days, period, name }
}

// The noun has to come first, since "2 shifts" is a count. So is "2 Saturdays".
fn read_numbers(edit cursor: Cursor, offer: Offer) -> Set<Int>? fails Reason {
  has_noun = cursor.peek() is some(:noun)
  while cursor.peek() is some(:noun) { cursor.advance() }

  (first, last) = match cursor.peek() {
    some(:number(number) | :spelled(number)) => (number, number)
    some(:range(first, last)) if first < last and not starts_at_hour(offer, first) => (first, last)
    // "2-5" may be the hours of a shift.
    some(:range(..)) => fail Reason.which_shift
    _ if has_noun => fail Reason.which_shift
    else => return none
  }

  cursor.advance()
  if not offer.has(first) or not offer.has(last) { fail Reason.not_offered }
  if cursor.peek() is some(:days(days)) and days.is_plural { fail Reason.which_shift }
  offer.numbers().filter(number => first <= number <= last)
}

// Reads a day of the week, a date, or both.
fn read_days(edit cursor: Cursor, offer: Offer) -> Set<Int>? fails Reason {
  var found: Set<Int>? = none, is_plural = false
  if cursor.peek() is some(:days(days)) {
    cursor.advance()
    found = on_days(offer, days)
    is_plural = days.is_plural
  }

  if cursor.peek() is some(:date(day, month)) {
    cursor.advance()

    // "The 2nd" could be the second shift.
    if found is none and month is none and offer.has(day) { fail Reason.which_shift }
    found = on_date(offer, day, month).intersection(found else offer.numbers())
  }

  shifts = try found
  if not is_plural and not are_in_one_week(offer, shifts) { fail Reason.which_shift }
  shifts
}

fn target_of(items: [Item], offer: Offer) -> Target fails Reason {
  is_loose = items.all(item => item.is_loose())

  // "Saturday, mornings" may be narrowing the day, and not adding to it.
  if not is_loose and items.any(item => item.is_loose()) { fail Reason.which_shift }

  var target = Target { is_loose, is_plural: is_loose or items.size > 1 }
  if items.any(item => item.name is not none) {
    target.names = items.map(item => item.as_name(offer))
    if may_reach_another_day(target.names, offer) { fail Reason.which_shift }
  }

  var later_period: Period? = none
  for item in reverse items {
    shifts = item.shifts(offer)
    if item.numbers is not none {
      target.by_number.add_all(shifts)
      continue
    }

    target.by_group.add_all(shifts)
    if not is_loose { target.groups.push_unique(shifts) }

    // In "Friday and Saturday morning", the morning may go with Friday too.
    if item.period is not none {
      later_period = item.period
    } else if later_period is some(period)
        and not in_period(offer, period, :inside).has_all(shifts) {
      fail Reason.which_shift
    }
  }

  target
}

fn shifts_of(items: [Item], offer: Offer) -> Set<Int> fails Reason {
  var shifts = Set<Int>()
  for item in items { shifts.add_all(item.shifts(offer)) }
  shifts
}

fn Item.is_loose(self) -> Bool { @numbers is none and @days is none and @name is none }

fn Item.as_name(self, offer: Offer) -> Name fails Reason {
  @name
    else Name { words: [], shifts: @shifts(offer), days: @days, has_number: @numbers is not none }
}

fn Item.joined(self, second: Item, offer: Offer) -> Item? fails Reason {
  item_of(try @as_name(offer).joined(second.as_name(offer)), offer)
}

fn Item.shifts(self, offer: Offer) -> Set<Int> fails Reason {
  if @name is some(name) { return name.shifts }

  var shifts = @days else offer.numbers()
  if @numbers is some(numbers) { shifts.retain_all(numbers) }
  if @period is some(period) {
    if shifts.has_any(in_period(offer, period, :partly)) { fail Reason.which_shift }
    shifts.retain_all(in_period(offer, period, :inside))
  }

  if shifts.is_empty() { fail Reason.not_offered }
  shifts
}
