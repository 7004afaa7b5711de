// Which shifts a yes or a no goes with, and what shifts with neither mean.

import ./helpers/outcomes { expect_only, outcome, thu_fri_thu_sat_sat, to_one_shift }
import ./helpers/phrasing { list_items }
import ./helpers/samples { shift_on, week }

// It isn't clear which shifts an answer goes with.
test thu_fri_thu_sat_sat {
  "yes"                         => "----- which_shift"
  "yes to 1 and 2 doesn't work" => "??--- ambiguous"
  "ok 1 no 2 no"                => "??--- ambiguous"
  "1 no 2"                      => "??--- ambiguous"
  "1, no, 2"                    => "??--- ambiguous ambiguous"
  "2, no"                       => "-?--- ambiguous"
  "Can't do:\n1\n2"             => "??--- ambiguous ambiguous"
  "can't do 1. 2. 3."           => "N??-- ambiguous ambiguous"
  "1 is out, 2 too, 3 is fine"  => "N??-- ambiguous"
}

// These add to the refusal, in spite of the "but".
test thu_fri_thu_sat_sat {
  "I'm away Thursday, but also Friday" => "N?N-- ambiguous"
  "I can't do Friday but Saturday too" => "-N-?? ambiguous"
}

// This one has an answer of its own.
test thu_fri_thu_sat_sat {
  "I can't do Friday but Saturday is fine too" => "-N-YY"
}

test "shifts that are added to a refusal are never booked" {
  refusal = each("Not 1", "I'm away Thursday", "Sorry, 3 won't work")
  joint = each(" ", ", ", ". ", " but ", ", however ", "\n")
  for name in list_items {
    for addition in ["also {name}", "and {name}", "{name} too", "{name} as well"] {
      expect_only([], week(), refusal + joint + addition)
    }
  }
}

// A plain answer is about the only shift.
test to_one_shift {
  "Yes!"                      => "Y"
  "👍"                        => "Y"
  "No problem, see you there" => "Y"
  "no thanks"                 => "N"
  "yes, no"                   => "X"
  "yes, weather permitting"   => "? unknown_words"
}

test "a yes to another day isn't a yes to the only shift" {
  expect outcome([shift_on(16, 9, 12)], "Yes, I can do Sunday") == "- which_shift not_offered"
}
