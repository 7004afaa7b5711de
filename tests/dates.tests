// A number may be a day of the month, and not a shift's.

import ./helpers/outcomes { expect_only, outcome, thu_fri_thu_sat_sat }
import ./helpers/samples { numbers_up_to, shift_on }

// Thursday the 14th is shift 1, and Saturday the 16th is 4 and 5.
test thu_fri_thu_sat_sat {
  "Can't do 14 and 15 Jan, the rest are fine" => "????? which_shift"
  "Can't do 1/16, the rest are fine"          => "????? which_shift"
  "Yes to 4. Away 16"                         => "---?- which_shift"
}

fn early_in_the_month(reply: Str) -> Text {
  outcome([shift_on(2, 9, 12), shift_on(4, 9, 12), shift_on(5, 9, 12), shift_on(6, 9, 12)], reply)
}

test early_in_the_month {
  "Jan 2 and 4"                => "?--? which_shift"
  "I can do 1/4"               => "?--? which_shift"
  "I can do 3/4"               => "--EE"
  "1 or 4"                     => "E--E"
  "Jan 2 and shift 4"          => "Y--Y"
  "1) Sat 2 Jan\n2) Mon 4 Jan" => "YY--"
  "Jan 4 (2)"                  => "-Y--"
}

type Date = Int where 1 <= it <= 31

// The offer has a shift on each of the dates, so some of its numbers may be those dates too.
test "a date is never taken for a shift's number" (first: Date, second: Date, others: List<Date>) {
  dates = (others.first_items(20) + [first, second]).sorted()
  shifts = dates.map(date => shift_on(date, 9, 12))
  numbers = numbers_up_to(dates.size)

  for wording in [
    "A and B Jan", "Jan A and B", "Jan A, B", "A or B January", "1/A and 1/B", "A/1, B/1",
  ] {
    list = wording.replace("A", "{first}").replace("B", "{second}")
    named = numbers.filter(it => dates[it - 1] == first or dates[it - 1] == second)
    expect_only(named, shifts, "I can do {list}")

    unnamed = numbers.filter(it => not named.has(it))
    expect_only(unnamed, shifts, "I can't do {list}. The rest are fine")
    expect_only(unnamed, shifts, "I'm on holiday {list}. The rest are fine")
  }
}
