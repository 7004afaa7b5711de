// Finds the shifts that fall on a day, or in a part of the day.

import time
import ./offer { Offer, Shift }

// Days of the week, from 1 for Monday. "Saturdays" is plural, and "Saturday" and "weekend" aren't.
pub data Days { first: Int, last: Int, is_plural: Bool }

pub table Period | from_hour: u8 | to_hour: u8 {
  morning        | 0             | 12
  afternoon      | 12            | 17
  evening        | 17            | 48
}

pub type Fit = inside | partly | outside

pub fn on_days(offer: Offer, days: Days) -> Set<Int> {
  offer.numbers_where(shift => days.has(shift.date))
}

pub fn Days.has(self, date: time.Date) -> Bool { @first <= date.weekday() <= @last }

pub fn on_date(offer: Offer, day: Int, month: Int?) -> Set<Int> {
  offer.numbers_where(shift => is_date(shift.date, day, month))
}

pub fn is_date(date: time.Date, day: Int, month: Int?) -> Bool {
  date.day == day and (month is none or month == date.month)
}

pub fn in_period(offer: Offer, period: Period, wanted: Fit) -> Set<Int> {
  offer.numbers_where(shift => fit(shift, period) == wanted)
}

// Whether any shift starts in this hour, in the morning or later in the day.
pub fn starts_at_hour(offer: Offer, hour: Int) -> Bool {
  offer.shifts.any(shift => shift.start / 60 % 12 == hour % 12)
}

pub fn are_in_one_week(offer: Offer, numbers: Set<Int>) -> Bool {
  // Day 0 was a Thursday, and a week begins on Monday.
  Set.of(numbers.map(number => (offer.shift(number).date.day_number() + 3).floor_div(7))).size <= 1
}

// People call 10am-1pm a morning shift, but they'd disagree about 10am-2pm.
pub fn fit(shift: Shift, period: Period) -> Fit {
  if is_mostly_in(shift, period) { return :inside }
  if Period.all.any(other => is_mostly_in(shift, other)) { return :outside }
  if minutes_in(shift, period) > 0 { :partly } else { :outside }
}

const allowed_overrun_minutes = 60

fn is_mostly_in(shift: Shift, period: Period) -> Bool {
  inside = minutes_in(shift, period)
  outside = shift.finish() - shift.start - inside
  outside <= allowed_overrun_minutes and outside < inside
}

fn minutes_in(shift: Shift, period: Period) -> Int {
  from = max(shift.start, Int(period.from_hour) * 60)
  to = min(shift.finish(), Int(period.to_hour) * 60)
  max(to - from, 0)
}
