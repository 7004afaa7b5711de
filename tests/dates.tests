// A number may be a day of the month, and not a shift's.

import ./helpers/outcomes { outcome, thu_fri_thu_sat_sat }
import ./helpers/samples { shift_on }

// Thursday the 14th is shift 1, and Saturday the 16th is 4 and 5.
test thu_fri_thu_sat_sat {
  "Can't do 14 and 15 Jan, the rest are fine" => "????? which_shift"
  "Can't do 1/16, the rest are fine"          => "????? which_shift"
  "Yes to 4. Away 16"                         => "---?- which_shift"
}

fn early_in_the_month(reply: Str) -> Text {
  outcome([shift_on(2, 9, 12), shift_on(4, 9, 12), shift_on(5, 9, 12), shift_on(6, 9, 12)], reply)
}

test early_in_the_month {
  "Jan 2 and 4"                => "?--? which_shift"
  "I can do 1/4"               => "?--? which_shift"
  "I can do 3/4"               => "--EE"
  "1 or 4"                     => "E--E"
  "Jan 2 and shift 4"          => "Y--Y"
  "1) Sat 2 Jan\n2) Mon 4 Jan" => "YY--"
  "Jan 4 (2)"                  => "-Y--"
}
