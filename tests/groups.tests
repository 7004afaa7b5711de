import ./helpers/outcomes { outcome, thu_fri_thu_sat_sat, tue_thu_fri_sat_sat }
import ./helpers/samples { shift_on, week }

// A word such as "all" or "the rest" stands for a group of shifts.
test thu_fri_thu_sat_sat {
  "Hi all, I can do all of them"    => "YYYYY"
  "both Saturday shifts"            => "---YY"
  "1 and 2 both work"               => "YY---"
  "no to all"                       => "NNNNN"
  "can't do 2 at all"               => "-N---"
  "yes to 1, no to the rest"        => "YNNNN"
  "can't do 2, the others are fine" => "YNYYY"
  "1 please, nothing else"          => "YNNNN"
  "yes 1, the rest if needed"       => "YCCCC"
  "not 2, any other day is fine"    => "ENEEE"
  "I can only do 2"                 => "-Y---"
  "Sorry, just Saturday morning"    => "---Y-"
  "mornings only, not Thursday"     => "NYNY-"
}

// An exception gets the opposite answer.
test thu_fri_thu_sat_sat {
  "all but 2"                                => "YNYYY"
  "all but not 2"                            => "YNYYY"
  "yes to everything, except 2 and Saturday" => "YNYNN"
  "all except 2 don't work"                  => "-?--- ambiguous"
  "anything but Thursday is fine"            => "NENEE"
  "Saturday except mornings"                 => "---NY"
  "can't do any apart from 2"                => "NYNNN"
  "nothing but 1 or 2"                       => "EENNN"
  "not Saturday, except 4"                   => "---YN"
}

// It isn't clear which shifts the group or the exception has.
test thu_fri_thu_sat_sat {
  "both"                                   => "----- which_shift"
  "all 3"                                  => "--?-- which_shift"
  "can't do all of them"                   => "----- ambiguous"
  "can't do both 1 and 2"                  => "??--- ambiguous"
  "not only 1"                             => "?---- ambiguous"
  "can't do 2, all good"                   => "-N--- unknown_words"
  "1 and 2 are fine. Just 2 please"        => "??--- ambiguous"
  "yes to 1 and 2, all are fine"           => "????? ambiguous"
  "can't do Saturday, the morning is fine" => "??-?N which_shift"
  "Saturday is tricky, just mornings"      => "??-?? unknown_words ambiguous"
  "weekdays but Friday"                    => "???-- ambiguous"
  "all except the rest"                    => "----- ambiguous"
  "Saturday except 1"                      => "?--?? ambiguous"
  "yes to all. Except 2"                   => "????? ambiguous ambiguous"
}

expect outcome([shift_on(14, 9, 12), shift_on(15, 9, 12)], "Both please") == "YY"

// A group is in doubt if the reply also picks just some of it.
test tue_thu_fri_sat_sat {
  "I'm free Saturday. Put me down for Saturday morning" => "---?? which_shift"
  "I'm free weekdays. Put me down for Thursday"         => "???-- which_shift"
  "I'm free Saturday, Saturday morning"                 => "---?? which_shift"
  "I'm free weekdays. Thursday and Saturday please"     => "???YY which_shift"
  "Saturday is fine. Sat am please. Sat pm too"         => "---YY"
  "Saturday is fine. 4 please. Sat pm too"              => "---YY"
  "Saturday is fine, but not 5. Yes to Sat am"          => "---YN"
  "Thursday is fine. Saturday morning please"           => "-Y-Y-"
  "Thursday and Friday. Yes to Friday and Thursday"     => "-YY--"
  "I'm free Saturday. Saturday morning. See you Sat"    => "---?? which_shift"
}

test "a pick that reaches outside its group still narrows it" {
  reply = "I'm free weekdays in the morning. Put me down for Thursday"
  expect outcome(week(), reply) == "???-- which_shift which_shift"
}

// These are about Saturday's other shifts.
test thu_fri_thu_sat_sat {
  "Can't do 4 but anything else on Saturday works" => "---?? which_shift"
  "Yes to 4, the rest on Saturday don't work"      => "---?? which_shift"
  "I can do the others on Saturday I think"        => "---?? which_shift"
}

// The answer at one end of a list may cover all of it.
test thu_fri_thu_sat_sat {
  "Yes to 1. 2 and the rest are no good"                 => "??--- ambiguous"
  "Friday and both Saturday shifts maybe"                => "-?-?? ambiguous"
  "Thursday, Friday, and both Saturday shifts if needed" => "????? ambiguous"
  "Maybe Friday and either 4 or 5"                       => "-?-?? ambiguous"
}

// Here it does, whatever dots and brackets the list has.
test thu_fri_thu_sat_sat {
  "Hi, 1) and Friday don't work"             => "NN---"
  "Thurs. and Friday don't work"             => "NNN--"
  "I can do Fri. and Saturday if needed"     => "-C-CC"
  "Friday and both Saturday shifts are fine" => "-Y-YY"
  "2, the rest are no good"                  => "NYNNN"
  "Yes to Fri.\nSaturday is no good"         => "-Y-NN"
}

// None of these refuses Friday.
test thu_fri_thu_sat_sat {
  "Not sure about anything except Friday" => "-?--- ambiguous"
  "Friday please Saturday doesn't work"   => "-?-?? ambiguous"
}

// Nor does this book it.
test thu_fri_thu_sat_sat {
  "Friday :( and Saturday is fine" => "-?-?? ambiguous"
}

// Here the courtesy agrees with the answer.
test thu_fri_thu_sat_sat {
  "Friday please and Saturday is fine" => "-Y-YY"
  "Can't do Friday sorry or Saturday"  => "-N-NN"
}
