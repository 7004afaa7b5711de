// Some wordings look like a refusal, but may be asking for the shift.

import ./helpers/outcomes { clauses_set_aside, expect_undecided, tue_thu_fri_sat_sat }
import ./helpers/phrasing { names_of_shifts, pick_from, pick_number }
import ./helpers/samples { Slots, long_week, offer_of, week }

// With a "please", a dot or a comma may be missing.
test tue_thu_fri_sat_sat {
  "No 2 please"                  => "-?--- ambiguous"
  "No 2, pls"                    => "-?--- ambiguous"
  "Please, no 2"                 => "-?--- ambiguous"
  "Not Friday Saturday please"   => "--??? ambiguous"
  "Not 1, 2 3 please"            => "N??-- ambiguous"
  "Not 1 2 please"               => "??--- ambiguous"
  "Yes to 1. Not 5. No 2 please" => "??--N ambiguous"
  "Yes to 1. No 2 please?"       => "??--- question"
  "Yes to 1. No 9 please"        => "?---- ambiguous"
}

// There's no "please", or nothing is missing.
test tue_thu_fri_sat_sat {
  "No 2"                          => "-N---"
  "No 2 thanks"                   => "-N---"
  "Not 2 please"                  => "-N---"
  "No to 2 please"                => "-N---"
  "No Saturdays please"           => "---NN"
  "No 2. Yes to 1 please"         => "YN---"
  "Not Friday Saturday"           => "--NNN"
  "Not Friday or Saturday please" => "--NNN"
  "Not Friday 15 Jan please"      => "--N--"
  "Friday Saturday please"        => "--YYY"
}

// An "n" between two names may be an "and".
test tue_thu_fri_sat_sat {
  "I can do Fri n Sat"           => "--??? unknown_words"
  "I can do Fri. n Sat"          => "--??? unknown_words"
  "Yes to 1. Friday N' the 16th" => "?-??? unknown_words"
  "1 n 2"                        => "??--- unknown_words"
  "1 n 2 n"                      => "??--- unknown_words"
}

// A "y" or some punctuation shows that it's a no.
test tue_thu_fri_sat_sat {
  "1 n 2 y"       => "NY---"
  "Y 1 n 2"       => "YN---"
  "1 n, 2 n"      => "NN---"
  "1 n\n2 yes"    => "NY---"
  "1: n 2: n"     => "NN---"
  "Yes to 1. N 2" => "YN---"
}

expect clauses_set_aside(long_week(), "Yes to 1, no 2 please") == ["no 2 please"]
expect clauses_set_aside(long_week(), "Hi, I can do Fri n Sat") == ["I can do Fri n Sat"]

test "a refusal that may be asking for a shift decides nothing" (slots: Slots, pick: u8) {
  pairs: List<Text> = ["Friday Saturday", "Thu  Sun", "weekdays Saturday", "1 2", "4 9", "one two"]
  pair = pick_from(pairs, pick)
  number = pick_number(7, pick)
  for refusal in ["No {number}", "NO {number} and 5", "Not {pair}", "I can't do {pair}"] {
    for frame in ["_ please", "_ pls!", "_, plz", "Please _", "Yes to 3. _ please"] {
      expect_undecided(offer_of(slots), frame.replace("_", refusal))
    }
  }
}

test "an n that may be an and decides nothing" {
  frame = each("LIST", "I can do LIST", "LIST please", "Yes to 5. LIST would be fine")
  names = names_of_shifts.flat_map(it => it) + ["#3", "Friday (2)", "the Friday one"]
  for first in names {
    for last in names {
      expect_undecided(week(), frame.replace("LIST", "{first} n {last}"))
    }
  }
}
