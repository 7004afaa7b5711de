// A yes with an "if" or a "maybe" books nothing.

import /shifts { read_reply }
import ./helpers/outcomes { outcome, thu_fri_thu_sat_sat, to_one_shift }
import ./helpers/samples { shift_on, week }

const example = "yes to 1 and 3, not Saturday, or Friday if it's mornings"

test "the spec's example" {
  expect outcome(week(), example) == "YCYNN"
  expect read_reply(week(), example).decisions[1].phrases == ["or Friday if it's mornings"]
}

test "in the spec's example, a yes by number gives way to what's said about its day" {
  shifts = [shift_on(15, 9, 12), shift_on(15, 14, 17), shift_on(16, 9, 12)]
  expect outcome(shifts, example) == "CNX"
}

// A condition or a maybe books nothing that it covers.
test thu_fri_thu_sat_sat {
  "2 if needed"                                  => "-C---"
  "yes to 1, 2 if I can get a ride"              => "YC---"
  "yes to 1 and 2 if you're short"               => "CC---"
  "I can do 1, 2 and 3 if needed"                => "CCC--"
  "yes to 1 and 2, but only if needed"           => "CC---"
  "yes to 1 (if needed), not 2"                  => "CN---"
  "yes to 1, if needed I can do 2"               => "CC---"
  "Yes to 1. If needed, I can do 2, and 3 works" => "YCC--"
  "Yes to 1. 1 if needed"                        => "C----"
  "yes 1 maybe 2"                                => "YC---"
  "I can do 1, I think"                          => "C----"
  "1 for sure, 2 I guess"                        => "YC---"
  "I think I can do 1"                           => "C----"
  "yes 1, not sure about Saturday"               => "Y--CC"
  "yes to 1, or maybe 2"                         => "EC---"
  "1 or 2 if needed"                             => "CC---"
  "Saturday if it's the morning"                 => "---CN"
  "not Saturday unless it's mornings"            => "---CN"
  "Saturday unless it's mornings"                => "---CC"
  "Friday if it's an evening shift"              => "-N---"
  "3 and Friday if it's mornings"                => "-CC--"
}

// It isn't clear what the condition is, or what it covers.
test thu_fri_thu_sat_sat {
  "maybe"                              => "----- which_shift"
  "not Saturday except 4 if needed"    => "---?? ambiguous"
  "all but 2 if needed"                => "-?--- ambiguous"
  "can't do 1 if needed"               => "?---- ambiguous"
  "yes 2, not 1, unless needed"        => "N?--- ambiguous"
  "2 if needed, and 3"                 => "-??-- ambiguous"
  "yes to 1, 2 if I can leave early"   => "??--- unknown_words"
  "yes to 1, if my car is fixed"       => "?---- unknown_words"
  "yes to 1, provided Saturday is dry" => "?--?? unknown_words"
  "If my car is fixed, I can do 2"     => "-?--- unknown_words"
}

// With no shifts named, it's about the only one.
test to_one_shift {
  "probably"       => "C"
  "Yes, if needed" => "C"
  "yes if I can"   => "C"
}
