// Kisses at the end of a reply are a courtesy.

import ./helpers/outcomes { clauses_set_aside, outcome, pasted, tue_thu_fri_sat_sat }
import ./helpers/samples { long_week, shift_on }

// They add nothing.
test tue_thu_fri_sat_sat {
  "Put me down for Friday please x" => "--Y--"
  "3 pls XX"                        => "--Y--"
  "3 x"                             => "--Y--"
  "Packing\nxXxx"                   => "--Y--"
  "Friday x x x"                    => "--Y--"
  "Friday 😊 xx! ❤️ :-)\n"          => "--Y--"
  "Can't do Saturday xx :("         => "---NN"
  "2 or 3 x"                        => "-EE--"
  "Friday if needed x"              => "--C--"
  "4 please. See you Saturday x"    => "---Y-"
  "xx"                              => "-----"
}

// A kiss settles nothing that was in doubt.
test tue_thu_fri_sat_sat {
  "Friday? x"     => "--?-- question"
  "Friday x?"     => "--?-- question"
  "Thanks, all x" => "----- unknown_words"
  "Friday. Bob x" => "--?-- unknown_words"
}

// Any other x is an unknown word.
test tue_thu_fri_sat_sat {
  "x Friday"        => "--?-- unknown_words"
  "2 x Friday"      => "-??-- unknown_words"
  "Friday x thanks" => "--?-- unknown_words"
  "Friday x 👍"     => "--?-- unknown_words"
  "Friday xoxo"     => "--?-- unknown_words"
  "Friday 2x"       => "--?-- unknown_words"
}

// In a ticked list, a single x may be a cross.
test tue_thu_fri_sat_sat {
  "1 ✅\n2 x"                         => "??--- unknown_words"
  "1) y\n2) X."                       => "??--- unknown_words"
  "1 (yes) 2 (x)"                     => "??--- unknown_words"
  "1 yes 2 x"                         => "??--- ambiguous"
  "Thursday - yes please, Friday - x" => "-??-- unknown_words"
  "1 works. 2 and 3 x"                => "???-- unknown_words"
  "1 yes, the rest x"                 => "?---- unknown_words"
  "1 yes, 2 xx"                       => "YY---"
  "1 yes, 2 yes x"                    => "YY---"
  "1 yes, 2\nx"                       => "YY---"
  "1 works, also 2 x"                 => "YY---"
  "Yes to 1, 2 x"                     => "YY---"
  "Not 1 I can do 2 x"                => "NY---"
}

// An x beside one of several lines may be a tick or a cross, and not a kiss.
test pasted {
  "<4> x"       => "---Y-"
  "<2>\n<4>\nx" => "-Y-Y-"
  "<2>\n<4> x"  => "-?-?- unknown_words"
}

expect clauses_set_aside(long_week(), "Friday. Bob x") == ["Bob x"]

test "the X of a task is no kiss" {
  shifts = [shift_on(14, 9, 12, "Route"), shift_on(15, 9, 12, "Route X")]
  expect outcome(shifts, each("I can do route x", "I can do Route X xx")) == "-Y"
  expect outcome(shifts, "I can do route xx") == "Y-"
}
