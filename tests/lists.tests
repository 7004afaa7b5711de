// Which commas are inside a list, and how much of a list an answer at one end covers.

import ./helpers/outcomes { thu_fri_thu_sat_sat, verdict }

// A list that ends with "and", "or" or "nor" is one list, whatever stands around it.
test verdict {
  "Hi Sarah - Tuesday, Thursday and Friday are no good" => "NNN--"
  "Hi Sarah 1, 2 and 3 don't work for me"               => "NNN--"
  "Either Tuesday, Thursday or Friday works for me"     => "EEE-- [1, 2, 3]"
  "One of Tuesday, Thursday or Friday is fine"          => "EEE-- [1, 2, 3]"
  "I can do 1, 2 or 3 👍"                               => "EEE-- [1, 2, 3]"
  "Any day except Tuesday, Thursday or Friday is fine"  => "NNNEE [4, 5]"
  "Hopefully Tuesday, Thursday and Friday will work"    => "CCC--"
  "I'm away Thursday, Friday and Saturday 👍"           => "held"
  "I can't do Tuesday, Thursday or Friday 👍"           => "held"
  "Neither Tuesday, Thursday nor Friday works for me"   => "held"
  "Only 1, 2 and 3 don't work"                          => "held"
  "1, 2 and 3 don't work"                               => "NNN--"
  "Hi Sarah - 2, Tuesday and Friday are no good"        => "NNN--"
}

test "a list keeps to its own clause in a reply that has a greeting and a signature" {
  list = "Hi Sarah - Tuesday, Thursday and Friday are no good"
  expect verdict("{list}, but Saturday morning is fine. Thanks, Dave x") == "NNNY-"
}

// A count or a second name is still held.
test verdict {
  "I can do 2, Tuesday and Friday"       => "held"
  "I can do 2, Thursday and Friday work" => "held"
  "I can do 2, 3 or 5 👍"                => "held"
  "Friday, Jan 16 and Tuesday"           => "held"
}

// A plain yes at one end and a plain no at the other make two lists.
test verdict {
  "Can't do Tuesday, Thursday and Friday are fine"         => "NYY--"
  "Sorry I can’t do any Saturday shift, 1 and 2 both work" => "YY-NN"
  "Yes to 1, 2 and 3 don't work"                           => "YNN--"
  "Yes please Tuesday, Thursday and Friday no"             => "YNN--"
  "I can do 1 and 2, 3 doesn't work"                       => "YYN--"
}

// So do a line break, a bracket, an "either" and a comma before the only "and".
test verdict {
  "Can't do Tuesday\nThursday and Friday ✅"             => "NYY--"
  "Hi Sarah - Tuesday (Thursday and Friday are no good)" => "YNN--"
  "Put me down for 1, either Thursday or Friday"         => "YEE-- [2, 3]"
  "Can't do Friday, either Tuesday or Thursday 👍"       => "EEN-- [1, 2]"
  "Maybe Tuesday, and Friday is fine"                    => "C-Y--"
  "I can do 1 or 2, and 3 works"                         => "EEY-- [1, 2]"
}

// But a no may cover both sides of those last two.
test verdict {
  "Hi Sarah - Tuesday, and Friday are no good"              => "N-N--"
  "Hi Sarah - Tuesday, either 4 or 5 and Friday won't work" => "held"
  "Neither Tuesday, nor Friday works"                       => "held"
}

// The no may be for the days that are excepted, or for all the others.
test verdict {
  "Any day except Tuesday, Thursday and Friday are no good" => "held"
  "Nothing but Tuesday, Thursday and Friday are no good"    => "held"
}

// A no at the end may be for just the last of the list.
test verdict {
  "1 and 2, 3 doesn't work"                              => "held"
  "Hi Sarah - 1 and 2, 3 doesn't work"                   => "held"
  "Tuesday or Thursday, Friday and Saturday are no good" => "held"
  "Yes to 5. 1 and 2, 3 no 4 yes"                        => "held"
  "Hi Sarah - Tuesday, Thursday are no good"             => "held"
}

// None of these leaves a doubt about what the no covers.
test verdict {
  "1, 2, and 3 don't work"                  => "NNN--"
  "Hi Sarah - 1, 2, 3 don't work"           => "NNN--"
  "Not 1 and 2, 3"                          => "NNN--"
  "1 and 2, not 3"                          => "YYN--"
  "1 and 2, the rest are no good"           => "YYNNN"
  "1 and 2. See you Tuesday and Thursday, Friday is no good" => "YYN--"
  "Only Tuesday, Thursday is no good"       => "YN---"
  "Thursday and Friday, Jan 15 are no good" => "-NN--"
}

// With no "or", the comma may be inside the choice or after it.
test "a list of two after a one of is held" {
  choice = each("One of", "Any of", "Either", "Hi Sarah - just one of", "Not 5 - one of")
  list = each("Tuesday, Thursday", "shift 1, shift 2", "Friday, Sat am")
  expect verdict("{choice} {list} {each("is fine", "👍")}") == "held"
}

expect verdict("One of the Saturday shifts, Friday works too") == "--YEE [4, 5]"
expect verdict("Can't do either Tuesday, Thursday is fine") == "NY---"

// The answer at one end of a list may cover all of it.
test thu_fri_thu_sat_sat {
  "Yes to 1. 2 and the rest are no good"                 => "??--- ambiguous"
  "Friday and both Saturday shifts maybe"                => "-?-?? ambiguous"
  "Thursday, Friday, and both Saturday shifts if needed" => "????? ambiguous"
  "Maybe Friday and either 4 or 5"                       => "-?-?? ambiguous"
}

// Here it does, whatever dots and brackets the list has.
test thu_fri_thu_sat_sat {
  "Hi, 1) and Friday don't work"             => "NN---"
  "Thurs. and Friday don't work"             => "NNN--"
  "I can do Fri. and Saturday if needed"     => "-C-CC"
  "Friday and both Saturday shifts are fine" => "-Y-YY"
  "2, the rest are no good"                  => "NYNNN"
  "Yes to Fri.\nSaturday is no good"         => "-Y-NN"
}

// A courtesy inside a list is at odds with the answer at its end.
test thu_fri_thu_sat_sat {
  "Friday please Saturday doesn't work" => "-?-?? ambiguous"
  "Friday :( and Saturday is fine"      => "-?-?? ambiguous"
}

// Here the courtesy agrees with the answer.
test thu_fri_thu_sat_sat {
  "Friday please and Saturday is fine" => "-Y-YY"
  "Can't do Friday sorry or Saturday"  => "-N-NN"
}
