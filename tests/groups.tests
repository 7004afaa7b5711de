// Shifts that are named by "all", "both", "only" and the like.

import ./helpers/outcomes { outcome, thu_fri_thu_sat_sat }
import ./helpers/samples { shift_on }

// A word such as "all" or "the rest" stands for a group of shifts.
test thu_fri_thu_sat_sat {
  "Hi all, I can do all of them"    => "YYYYY"
  "both Saturday shifts"            => "---YY"
  "1 and 2 both work"               => "YY---"
  "no to all"                       => "NNNNN"
  "can't do 2 at all"               => "-N---"
  "yes to 1, no to the rest"        => "YNNNN"
  "can't do 2, the others are fine" => "YNYYY"
  "1 please, nothing else"          => "YNNNN"
  "yes 1, the rest if needed"       => "YCCCC"
  "not 2, any other day is fine"    => "ENEEE"
  "I can only do 2"                 => "-Y---"
  "Sorry, just Saturday morning"    => "---Y-"
  "mornings only, not Thursday"     => "NYNY-"
}

// It isn't clear which shifts the group has.
test thu_fri_thu_sat_sat {
  "both"                                   => "----- which_shift"
  "all 3"                                  => "--?-- which_shift"
  "can't do all of them"                   => "----- ambiguous"
  "can't do both 1 and 2"                  => "??--- ambiguous"
  "not only 1"                             => "?---- ambiguous"
  "can't do 2, all good"                   => "-N--- unknown_words"
  "1 and 2 are fine. Just 2 please"        => "??--- ambiguous"
  "yes to 1 and 2, all are fine"           => "????? ambiguous"
  "can't do Saturday, the morning is fine" => "??-?N which_shift"
  "Saturday is tricky, just mornings"      => "??-?? unknown_words ambiguous"
}

expect outcome([shift_on(14, 9, 12), shift_on(15, 9, 12)], "Both please") == "YY"
