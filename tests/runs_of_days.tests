// A run of days, such as "Tuesday to Friday", reaches beyond those that it names, so it's held.

import ./helpers/outcomes { expect_only, thu_fri_thu_sat_sat, tue_thu_fri_sat_sat }
import ./helpers/samples { week }

test tue_thu_fri_sat_sat {
  "Weekdays are fine but I'm away Tuesday to Friday" => "???-- unknown_words"
  "Weekdays are fine but I'm away from Thursday"     => "???-- unknown_words"
  "Can't do the 14th - the 16th, the rest are fine"  => "????? unknown_words"
  "Can't do Friday on, the rest are fine"            => "????? unknown_words"
  "Can't do Thu--Sat, the rest are fine"             => "????? unknown_words"
  "Yes to 1. I have to work Saturday"                => "?--?? unknown_words"
  "Friday on the 15th"                               => "--Y--"
}

test thu_fri_thu_sat_sat {
  "Thu-Sat" => "?-??? unknown_words"
}

test "no shift is booked in a run of days that's refused" {
  // Each of these takes in Friday, without naming it.
  run = each(
    "FIRST to LAST",
    "FIRST through LAST",
    "FIRST - LAST",
    "FIRST--LAST",
    "FIRST -> LAST",
    "FIRST~LAST",
    "FIRST > LAST",
    "FIRST through to LAST",
    "FIRST up to LAST",
    "FIRST until LAST",
    "FIRST til LAST",
    "between FIRST and LAST",
    "from FIRST",
    "starting FIRST",
    "beyond FIRST",
    "FIRST onwards",
    "FIRST on",
  )

  absence = "I'm away " + run
    .replace("FIRST", each("Thursday", "the 14th", "Thu evening"))
    .replace("LAST", each("Saturday", "the 16th", "Jan 16"))
  for answer in ["yes to 2", "weekdays are fine", "the rest are fine", "any other day is fine"] {
    expect_only([1], week(), "{absence}, {answer}")
    expect_only([1], week(), "{answer} but {absence}")
  }
}
