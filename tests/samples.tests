// Offers that several tests share.

import time
import /src/offer { Shift }

// A shift in January 2027, whose 14th is a Thursday.
pub fn shift_on(day: Int, from_hour: Int, to_hour: Int, task: Str = "") -> Shift {
  date = time.Date.of(2027, 1, day) else panic("January has that day")
  Shift { date, start: from_hour * 60, end: to_hour * 60, task }
}

// Thursday morning, Friday morning, Thursday evening, Saturday morning and Saturday afternoon.
pub fn week() -> List<Shift> {
  [
    shift_on(14, 9, 12, "Sorting"),
    shift_on(15, 9, 12, "Packing"),
    shift_on(14, 17, 20, "Front desk"),
    shift_on(16, 9, 12, "Deliveries"),
    shift_on(16, 14, 17, "Deliveries"),
  ]
}
