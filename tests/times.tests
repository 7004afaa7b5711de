// A clock time names the shifts that start just then.

import /src/offer { Shift }
import ./helpers/outcomes { outcome, tue_thu_fri_sat_sat, verdict }
import ./helpers/samples { long_week, shift_on }

// A time names shifts wherever a day can.
test tue_thu_fri_sat_sat {
  "Sat 9am"                              => "---Y-"
  "Sat. 9 a.m. please"                   => "---Y-"
  "Saturday 9-12"                        => "---Y-"
  "Saturday at 9"                        => "---Y-"
  "Saturday 9am to noon"                 => "---Y-"
  "Jan 16 9am-12"                        => "---Y-"
  "4 please. See you at 9am"             => "---Y-"
  "4 please. See you Saturday, 9am"      => "---Y-"
  "Saturday at 1pm is good"              => "----Y"
  "1-4 on Saturday"                      => "----Y"
  "1-4pm"                                => "----Y"
  "13:00"                                => "----Y"
  "1.00"                                 => "----Y"
  "I can do 5 pm"                        => "Y----"
  "5pm and 1pm"                          => "Y---Y"
  "4 (9am)"                              => "---Y-"
  "4 at 9"                               => "---Y-"
  "9am sorting"                          => "-Y---"
  "Sat 16 Jan 9am-12pm Deliveries"       => "---Y-"
  "Thursday 9am Saturday 1pm"            => "-Y--Y"
  "Thursday and Saturday at 9am"         => "-Y-Y-"
  "Any 9am shift"                        => "-EEE-"
  "Saturday except 9am"                  => "---NY"
  "Not 9am, the rest are fine"           => "YNNNY"
  "Not Saturday 9-12, the rest are fine" => "YYYNY"
  "4 please. See you at 1pm"             => "---Y? which_shift"
  "Yes to 1. 1pm?"                       => "Y---? question"
}

// The time fits no shift or several, may go with another day, or isn't understood.
test tue_thu_fri_sat_sat {
  "Yes to 1. Saturday 10am"      => "?--?? not_offered"
  "Yes to 1. Not 10am"           => "?---- not_offered"
  "4 please. See you at 10am"    => "---?- not_offered"
  "Saturday 9-4"                 => "---?? not_offered"
  "Saturday 9pm"                 => "---?? not_offered"
  "9am please"                   => "-???- which_shift"
  "Saturday, 1pm"                => "---?? ambiguous"
  "Front desk and 1pm"           => "?---? ambiguous"
  "Saturday 9am and 5pm"         => "?--?- ambiguous"
  "Tuesday and Saturday at 9am"  => "?--?- which_shift"
  "Can't do Saturday 1pm or 9am" => "-???? which_shift"
  "Saturday from 9am"            => "-???? unknown_words"
  "Saturday until noon"          => "---?? unknown_words"
  "Not before 1pm"               => "----? unknown_words"
  "After 5pm"                    => "?---- unknown_words"
}

// These aren't read as times.
test tue_thu_fri_sat_sat {
  "1-4"                    => "????- which_shift"
  "2-4"                    => "-YYY-"
  "2-4, not front desk"    => "NYYY-"
  "2-4, not 5pm"           => "N---- which_shift"
  "Saturday, 9-12"         => "---?? which_shift"
  "shifts 4-5 on Saturday" => "---YY"
  "Saturday 9"             => "---?? which_shift"
  "9am-12"                 => "----- unknown_words"
  "16 Jan pm"              => "----Y"
  "Jan 16 pm"              => "----Y"
  "1) pm"                  => "?---? which_shift"
}

fn starting_at(hour: Int, minute: Int, reply: Str) -> Text {
  outcome([Shift { ..shift_on(14, 0, 2), start: hour * 60 + minute }], reply)
}

test starting_at {
  9, 30, "9:30am"           => "Y"
  9, 30, "at 9.30 AM"       => "Y"
  9, 30, "9:30"             => "Y"
  21, 30, "9:30"            => "Y"
  21, 30, "21:30"           => "Y"
  21, 30, "09:30"           => "- not_offered"
  21, 30, "9:30am"          => "- not_offered"
  9, 30, "9am"              => "- not_offered"
  12, 0, "noon"             => "Y"
  12, 0, "at 12"            => "Y"
  12, 0, "12am"             => "- not_offered"
  0, 0, "12am"              => "Y"
  0, 15, "0:15"             => "Y"
  22, 0, "10pm-2am"         => "Y"
  22, 0, "Thursday 10 to 2" => "Y"
  22, 0, "10pm-2pm"         => "- not_offered"
  13, 0, "13pm"             => "- unknown_words"
  10, 0, "9:60"             => "- unknown_words"
  9, 5, "9:5"               => "- unknown_words"
}

test "the words of a name may come in any order" {
  words = ["Saturday", "afternoon", "1pm", "sorting"]
  order = [each(0..4), each(0..4), each(0..4), each(0..4)]
  if Set.of(order).size < 4 { return }
  expect outcome(long_week(), order.map(at => "{words[at]}").join(" ")) == "----Y"
}

// A number beside a time may be an hour.
test tue_thu_fri_sat_sat {
  "Saturday at 9 or 1"                   => "?--?- which_shift"
  "Saturday 9am and 1"                   => "?--?- which_shift"
  "Can't do 1 or 5pm, the rest are fine" => "????? which_shift"
  "Can't do 9am+, the rest are fine"     => "????? unknown_words"
}

// Here it can't be one.
test tue_thu_fri_sat_sat {
  "1 and Saturday 9am"        => "Y--Y-"
  "Saturday 9am and 2"        => "-Y-Y-"
  "Saturday at 9 and shift 1" => "Y--Y-"
  "Saturday 9-12 and 1"       => "Y--Y-"
  "5pm + 1pm"                 => "Y---Y"
}

fn with_an_overlap(reply: Str) -> Text {
  shifts = [
    shift_on(16, 9, 12, "Sorting"),
    shift_on(16, 11, 14, "Packing"),
    shift_on(16, 15, 17, "Cleaning"),
  ]

  outcome(shifts, reply)
}

test with_an_overlap {
  "Can't do 9am, the rest are fine"       => "NYY"
  "Can't do 11am, the rest are fine"      => "??? which_shift"
  "Can't do 9am-12pm, the rest are fine"  => "??? which_shift"
  "Can't do 11am? The rest are fine"      => "??? question"
  "Not 11am unless needed. Yes to 1"      => "??- which_shift"
  "All but 11am"                          => "-?- which_shift"
  "Can't do 2 at 11am, the rest are fine" => "??? which_shift"
  "Can't do packing, the rest are fine"   => "YNY"
  "11am please"                           => "-Y-"
  "Sorting and packing"                   => "EE-"
}

// Friday 10pm to 10am, Saturday and Sunday 9am to noon, and Sunday 8pm to 11pm.
fn across_days(reply: Str) -> Text {
  shifts = [shift_on(15, 22, 10), shift_on(16, 9, 12), shift_on(17, 9, 12), shift_on(17, 20, 23)]
  outcome(shifts, "{reply}. Yes to the rest")
}

test across_days {
  "Not Saturday 9am"     => "???? which_shift"
  "Not Friday 10pm"      => "NYYY"
  "Not Friday 10pm-10am" => "???? which_shift"
  "Not Sunday 9am"       => "EENY"
  "Not Sunday 9-12pm"    => "EENY"
  "Not Sunday at 9"      => "???? which_shift"
  "Not 10pm"             => "???? which_shift"
  "Not 8pm"              => "EEYN"
}

// After a no to part of a day, a time by itself may be another time on that day.
test verdict {
  "Can't do Thursday morning but I can do 1pm"          => "held"
  "Busy Friday morning, free 1-4pm"                     => "held"
  "Can't do Friday 9am but 5pm works"                   => "held"
  "Can't do Monday morning but I can do 1pm"            => "held"
  "Can't do Thursday (9am). 1pm or 5pm is fine"         => "held"
  "Not Thursday morning I can do 1pm sorting if needed" => "held"
}

test verdict {
  "Can't do Saturday morning but I can do 1pm"          => "---NY"
  "Can't do Thursday but I can do 1pm"                  => "-N--Y"
  "Can't do mornings but I can do 1pm"                  => "-NNNY"
  "Can't do Thursday morning but I can do Saturday 1pm" => "-N--Y"
  "Can't do Thursday morning but I can do 5 (1pm)"      => "-N--Y"
  "I can do 1pm not Thursday morning"                   => "-N--Y"
}
