// Offers and helpers that several tests share.

import time
import /shifts { read_reply }
import /src/offer { Shift }

// A shift in January 2027, whose 14th is a Thursday.
pub fn shift_on(day: Int, from_hour: Int, to_hour: Int, task: Str = "") -> Shift {
  date = time.Date.of(2027, 1, day) else panic("January has that day")
  Shift { date, start: from_hour * 60, end: to_hour * 60, task }
}

// Thursday morning, Friday morning, Thursday evening, Saturday morning and Saturday afternoon.
pub fn week() -> List<Shift> {
  [
    shift_on(14, 9, 12, "Sorting"),
    shift_on(15, 9, 12, "Packing"),
    shift_on(14, 17, 20, "Front desk"),
    shift_on(16, 9, 12, "Deliveries"),
    shift_on(16, 14, 17, "Deliveries"),
  ]
}

// Tuesday evening, Thursday morning, Friday morning, Saturday morning and Saturday afternoon.
pub fn long_week() -> List<Shift> {
  [
    shift_on(12, 17, 20, "Front desk"),
    shift_on(14, 9, 12, "Sorting"),
    shift_on(15, 9, 12, "Packing"),
    shift_on(16, 9, 12, "Deliveries"),
    shift_on(16, 13, 16, "Sorting"),
  ]
}

// The clauses that go to the coordinator, as they were written.
pub fn clauses_set_aside(shifts: [Shift], reply: Str) -> List<Text> {
  reading = read_reply(shifts, reply) catch _ { panic("the offer is valid") }
  reading.set_aside.map(unclear => unclear.phrase)
}

// Has a mark for each shift, followed by the reason for each clause that was set aside. The marks
// are Y for accepted, N for declined, E for a choice ("either"), C for conditional, X for
// contradicted, ? for unclear and - for unanswered.
pub fn outcome(shifts: [Shift], reply: Str) -> Text {
  reading = read_reply(shifts, reply) catch _ { panic("the offer is valid") }

  var text = ""
  for decision in reading.decisions {
    text.add(match decision.status {
      :accepted => "Y"
      :declined => "N"
      :choice => "E"
      :conditional => "C"
      :contradicted => "X"
      :unclear => "?"
      :unanswered => "-"
    })
  }

  for unclear in reading.set_aside { text.add(" {unclear.reason}") }
  text
}
