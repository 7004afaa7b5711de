// Reads clock times, such as "9am", "at 9" and "1-4pm".

import ./calendar { starts_at_hour }
import ./dates { is_past_the_joiners }
import ./offer { Minute, Offer, Shift, minutes_per_day }
import ./tokens { Token, have_only_spaces_between }
import ./vocabulary { Word }

const half_a_day = 12 * 60

// If it has no "am" or "pm", it may also be twelve hours later.
pub data ClockTime { minute: Minute, is_either_half: Bool }
  where not is_either_half or minute < half_a_day

// One time, or a range.
pub data Hours { start: ClockTime, end: ClockTime? }

fn ClockTime.may_be(self, minute: Minute) -> Bool {
  minute == @minute or (@is_either_half and minute == @minute + half_a_day)
}

pub fn Hours.fits(self, shift: Shift) -> Bool {
  @start.may_be(shift.start) and not (@end is some(end) and not end.may_be(shift.end))
}

// Some minutes in a row, the first of which is on the day in question.
pub data Stretch { start: Int, length: Int }
  where 0 <= start < minutes_per_day, 0 <= length < minutes_per_day

fn ClockTime.minutes(self) -> List<Int> {
  if @is_either_half { [@minute, @minute + half_a_day] } else { [@minute] }
}

// Each stretch that the hours may mean, given the shifts that they name. "9-12" may be in the
// morning or in the evening, but it's only 9am to midnight if such a shift is named.
pub fn Hours.stretches(self, named: [Shift]) -> List<Stretch> {
  starts = @start.minutes()
  end = @end else return starts.map(start => Stretch { start, length: 1 })

  all = starts.flat_map(start => {
    end.minutes().map(it => Stretch { start, length: (it - start).floor_mod(minutes_per_day) })
  })

  all.filter(
    it => it.length <= half_a_day or named.any(shift => {
      shift.start == it.start and shift.finish() == it.start + it.length
    })
  )
}

// The days on which the stretch shares a moment with the shift, counted from the shift's own.
pub fn Stretch.days_meeting(self, shift: Shift) -> List<Int> {
  // No day is missed, even if the shift or the stretch runs past midnight.
  claim every day: Int {
    every minute in 0..(shift.end - shift.start).floor_mod(1440) {
      if 0 <= shift.start + minute - (day * 1440 + @start) < @length { result.has(day) }
    }
  }

  [-1, 0, 1].filter(day => {
    start = day * minutes_per_day + @start
    max(start, shift.start) < min(start + @length, shift.finish())
  })
}

// Whether a number may be an hour, since it's listed with a time, as in "1 or 5pm" and "at 9 or 1".
pub fn may_hide_an_hour(words: [Word], offer: Offer) -> Bool {
  for at, word in words {
    :number(number) = word else continue
    if number > 12 or words.get(at - 1) is some(:noun) { continue }

    (before, after) = (words[..at], words[at + 1..])
    if after is [:also | :otherwise, ..] | [:comma, :also | :otherwise, ..]
        and lone_time(after.first_where(is_past_the_joiners)) is not none {
      return true
    }

    // The 1 in "9am and 1 on Tuesday" is a shift's.
    if lone_time(before.last_where(is_past_the_joiners)) is some(time)
        and after.first()?.names_a_group() != true
        and (time.is_either_half or starts_at_hour(offer, number)) {
      return true
    }
  }

  false
}

fn lone_time(word: Word?) -> ClockTime? {
  if word is some(:time(hours)) and hours.end is none { hours.start } else { none }
}

// A time that was found, and how many tokens it takes up. A bare one, such as "9", is only a time
// if the words around it say so.
data Found { time: ClockTime, size: Int, is_bare: Bool } where 1 <= size <= 2

// Joins the tokens of each time, and of each range of times.
pub fn with_times(take tokens: List<Token>, reply: Str) -> List<Token> {
  // Most replies have no word that could make a time of a number.
  if not tokens.any(it => it.word is :unknown | :dash | :through | :period(_, true)) {
    return tokens
  }

  var joined = List<Token>(), at = 0
  while at < tokens.size {
    var token = tokens[at], size = 1
    if hours_at(tokens[..at], tokens[at..], reply) is some((hours, used)) {
      token = Token { ..token, word: :time(hours), end: tokens[at + used - 1].end }
      size = used
    }

    joined.push(token)
    at += size
  }

  joined
}

fn hours_at(before: [Token], tokens: [Token], reply: Str) -> (Hours, Int)? {
  claim if result is some((_, size)) { 1 <= size <= tokens.size }

  first = try tokens.first()
  if first.word is not :unknown | :number(_) { return none }

  has_at = first.word is :unknown and first.spelling(reply) == "at"
  from = if has_at { 1 } else { 0 }
  start = try time_at(tokens[from..], reply)
  middle = from + start.size

  if tokens.get(middle) is some(joint)
      and (joint.word is :dash or (joint.word is :through and joint.spelling(reply) == "to"))
      and time_at(tokens[middle + 1..], reply) is some(end) {
    size = middle + 1 + end.size

    // "Shifts 1-4 on Saturday" are numbers.
    is_numbered = start.is_bare and before.last()?.ends_with_noun == true
    are_hours =
      has_at or not end.is_bare or (is_beside_a_day(before, tokens[size..]) and not is_numbered)
    if not are_hours or not is_unbroken(tokens[..size], reply) { return none }
    return (Hours { start: start.time, end: end.time }, size)
  }

  if (start.is_bare and not has_at) or not is_unbroken(tokens[..middle], reply) { return none }
  (Hours { start: start.time, end: none }, middle)
}

fn is_beside_a_day(before: [Token], after: [Token]) -> Bool {
  before.last_where(it => it.word is not :filler)?.word.names_a_day() == true
    or after.first_where(it => it.word is not :filler)?.word.names_a_day() == true
}

// "1) pm" isn't "1 pm".
fn is_unbroken(tokens: [Token], reply: Str) -> Bool {
  for at in 1..tokens.size {
    if not have_only_spaces_between(tokens[at - 1], tokens[at], reply) { return false }
  }

  true
}

fn time_at(tokens: [Token], reply: Str) -> Found? {
  claim if result is some(found) { found.size <= tokens.size }

  first = try tokens.first()
  if first.word is not :unknown | :number(_) { return none }

  var spelling = first.spelling(reply), size = 1
  if tokens.get(1) is some(next) and next.word is :period(..) {
    half = next.spelling(reply).replace(".", "").replace(" ", "")
    if half is "am" | "pm" {
      spelling.add(half)
      size = 2
    }
  }

  time = try parse_time(spelling)
  Found { time, size, is_bare: first.word is :number(_) and size == 1 }
}

fn parse_time(spelling: Str) -> ClockTime? {
  if spelling == "noon" {
    return ClockTime { minute: half_a_day, is_either_half: false }
  }

  is_pm = spelling.ends_with("pm")
  digits = spelling.trim_suffix(if is_pm { "pm" } else { "am" })
  (hours, minutes) = digits.cut(if digits.has(':') { ':' } else { '.' })
  if hours.size > 2 or (minutes is some(text) and text.size != 2) { return none }

  hour = try hours.to_int()
  minute = try (minutes else "00").to_int()
  if not (0 <= hour < 24 and 0 <= minute < 60) { return none }

  // As in "13:00" and "09:00".
  has_half = digits.size < spelling.size
  if not has_half and (hour > 12 or hours.starts_with("0")) {
    if minutes is none { return none }
    return ClockTime { minute: hour * 60 + minute, is_either_half: false }
  }

  if not 1 <= hour <= 12 { return none }
  offset = if is_pm { half_a_day } else { 0 }
  ClockTime { minute: hour % 12 * 60 + minute + offset, is_either_half: not has_half }
}
