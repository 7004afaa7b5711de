// Some wordings look like a refusal, but may be asking for the shift.

import ./helpers/outcomes { clauses_set_aside, tue_thu_fri_sat_sat }
import ./helpers/samples { long_week }

// With a "please", a dot or a comma may be missing.
test tue_thu_fri_sat_sat {
  "No 2 please"                  => "-?--- ambiguous"
  "No 2, pls"                    => "-?--- ambiguous"
  "Please, no 2"                 => "-?--- ambiguous"
  "Not Friday Saturday please"   => "--??? ambiguous"
  "Not 1, 2 3 please"            => "N??-- ambiguous"
  "Not 1 2 please"               => "??--- ambiguous"
  "Yes to 1. Not 5. No 2 please" => "??--N ambiguous"
  "Yes to 1. No 2 please?"       => "??--- question"
  "Yes to 1. No 9 please"        => "?---- ambiguous"
}

// There's no "please", or nothing is missing.
test tue_thu_fri_sat_sat {
  "No 2"                          => "-N---"
  "No 2 thanks"                   => "-N---"
  "Not 2 please"                  => "-N---"
  "No to 2 please"                => "-N---"
  "No Saturdays please"           => "---NN"
  "No 2. Yes to 1 please"         => "YN---"
  "Not Friday Saturday"           => "--NNN"
  "Not Friday or Saturday please" => "--NNN"
  "Not Friday 15 Jan please"      => "--N--"
  "Friday Saturday please"        => "--YYY"
}

// An "n" between two names may be an "and".
test tue_thu_fri_sat_sat {
  "I can do Fri n Sat"           => "--??? unknown_words"
  "I can do Fri. n Sat"          => "--??? unknown_words"
  "Yes to 1. Friday N' the 16th" => "?-??? unknown_words"
  "1 n 2"                        => "??--- unknown_words"
  "1 n 2 n"                      => "??--- unknown_words"
}

// A "y" or some punctuation shows that it's a no.
test tue_thu_fri_sat_sat {
  "1 n 2 y"       => "NY---"
  "Y 1 n 2"       => "YN---"
  "1 n, 2 n"      => "NN---"
  "1 n\n2 yes"    => "NY---"
  "1: n 2: n"     => "NN---"
  "Yes to 1. N 2" => "YN---"
}

expect clauses_set_aside(long_week(), "Yes to 1, no 2 please") == ["no 2 please"]
expect clauses_set_aside(long_week(), "Hi, I can do Fri n Sat") == ["I can do Fri n Sat"]
