// Two sample offers, and the parts that tests draw others from.

import time
import /shifts { write_offer }
import /src/offer { Shift }

// A shift in January 2027, whose 14th is a Thursday.
pub fn shift_on(day: Int, from_hour: Int, to_hour: Int, task: Str = "") -> Shift {
  date = time.Date.of(2027, 1, day) else panic("January has that day")
  Shift { date, start: from_hour * 60, end: to_hour * 60, task }
}

// Thursday morning, Friday morning, Thursday evening, Saturday morning and Saturday afternoon.
pub fn week() -> List<Shift> {
  [
    shift_on(14, 9, 12, "Sorting"),
    shift_on(15, 9, 12, "Packing"),
    shift_on(14, 17, 20, "Front desk"),
    shift_on(16, 9, 12, "Deliveries"),
    shift_on(16, 14, 17, "Deliveries"),
  ]
}

// Tuesday evening, Thursday morning, Friday morning, Saturday morning and Saturday afternoon.
pub fn long_week() -> List<Shift> {
  [
    shift_on(12, 17, 20, "Front desk"),
    shift_on(14, 9, 12, "Sorting"),
    shift_on(15, 9, 12, "Packing"),
    Shift { ..shift_on(16, 9, 12, "Deliveries"), other_names: ["driving"] },
    shift_on(16, 13, 16, "Sorting"),
  ]
}

// The coordinator and the volunteer.
pub const sarah_and_dave: List<Text> = ["Sarah", "Dave"]

// Drawn offers have few days and hours, so that their shifts often overlap.
pub table Day   | date: Int | weekday: Str {
  thursday      | 14        | "Thursday"
  friday        | 15        | "Friday"
  saturday      | 16        | "Saturday"
  sunday        | 17        | "Sunday"
  next_friday   | 22        | "Friday"
  next_saturday | 23        | "Saturday"
}

// An hour past 24 is on the next day.
pub table Hours | first: Int | end: Int {
  morning       | 9          | 12
  midday        | 10         | 14
  afternoon     | 12         | 17
  evening       | 17         | 23
  overnight     | 22         | 34
  small_hours   | 1          | 4
}

pub data Slot { day: Day, hours: Hours }

pub type Slots = List<Slot> where 1 <= it.size <= 6

pub fn offer_of(slots: [Slot]) -> List<Shift> {
  slots.map(slot => shift_on(slot.day.date, slot.hours.first, slot.hours.end % 24))
}

// This counts off the hours of January, and shares no arithmetic with the library.
pub fn share_an_hour(a: Slot, b: Slot) -> Bool { hours_of(a).has_any(hours_of(b)) }

fn hours_of(slot: Slot) -> Set<Int> {
  var hours = Set<Int>()
  for hour in slot.hours.first..slot.hours.end { hours.add(slot.day.date * 24 + hour) }
  hours
}

// The number of a shift in either sample offer.
pub type Number = Int where 1 <= it <= 5

// The numbers of an offer's shifts.
pub fn numbers_up_to(size: Size) -> List<Int> { List.filled_by(size, index => index + 1) }

// Puts the offer's fourth line in place of "<4>", and so on.
pub fn with_lines(shifts: [Shift], reply: Str) -> Text {
  lines = (write_offer(shifts) catch _ { panic("the offer is valid") }).lines().map(it => "{it}")

  var text = "{reply}"
  for number in 1..=shifts.size { text = text.replace("<{number}>", lines[number]) }
  text
}
