// A number may say how many shifts, and not which.

import ./helpers/outcomes {
  clauses_set_aside, expect_only, thu_fri_thu_sat_sat, tue_thu_fri_sat_sat,
}
import ./helpers/phrasing { pick_from, pick_number }
import ./helpers/samples { Slots, long_week, offer_of, week }

// A number may be a count with no list after it.
test thu_fri_thu_sat_sat {
  "I can do 2 shifts"   => "-?--- which_shift"
  "I can do two"        => "-?--- which_shift"
  "yes to 1 and 2, one" => "??--- which_shift"
}

// The first number says how many shifts, and not which.
test thu_fri_thu_sat_sat {
  "I can do two, Thursday and Saturday" => "????? which_shift"
  "I can do 2: 1 and 3"                 => "???-- which_shift"
  "I can do 2, 1 and 3"                 => "???-- which_shift"
  "I can only do 1, Friday"             => "??--- which_shift"
  "Friday and Saturday, 1 only"         => "??-?? which_shift"
  "I can do one or two"                 => "??--- which_shift"
}

// Here it can't be a count.
test thu_fri_thu_sat_sat {
  "I can do 2, 3 and 5" => "-YY-Y"
  "I can do 4, 1 and 3" => "Y-YY-"
  "1, Thursday morning" => "Y----"
}

// A lone number comes before a clause that lists just that many.
test tue_thu_fri_sat_sat {
  "I can do 2. Tuesday and Friday"                 => "???-- which_shift ambiguous"
  "I can do 2! Tuesday and Friday work"            => "???-- which_shift"
  "I can do 2; 1 and 3"                            => "???-- which_shift ambiguous"
  "I can do 2, Tuesday and Friday work"            => "???-- which_shift"
  "I can do 2? Tuesday and Friday work"            => "???-- question"
  "I can do 2. Yes to 3 and 5"                     => "-??-? which_shift"
  "I can do 2. Yes to Tuesday or Friday"           => "???-- which_shift"
  "I can do 2. Tuesday and Friday if needed"       => "???-- which_shift"
  "I can do 2. Yes to Tuesday and Sunday"          => "??--- which_shift not_offered"
  "I can do 2. Yes to Tuesday and Friday not 4"    => "???N- which_shift"
  "I can do 2. Yes to Saturday am and pm"          => "-?-?? which_shift"
  "I can do 2. Yes to Tuesday (1) and Fri, Jan 15" => "???-- which_shift which_shift"
  "I can do 2. 1 and 3 (Tue and Fri) work"         => "???-- which_shift"
  "I can do 2. 1 (Tue) and Friday work"            => "???-- which_shift which_shift"
  "I can do 2. Yes to 4-5"                         => "-?-?? which_shift"
  "Can't do 5 I can do 2. Yes to 1 and 3"          => "???-? which_shift"
  "2. 1 and 3"                                     => "???-- which_shift"
  "2. Yes to Tuesday and Friday"                   => "???-- which_shift"
}

// None of these has a lone number and then a list of just that many.
test tue_thu_fri_sat_sat {
  "I can do shift 2. Tuesday and Friday"   => "YYY--"
  "I can do #2. Tuesday and Friday"        => "YYY--"
  "I can do 4. Tuesday and Friday"         => "Y-YY-"
  "I can do 1. Friday"                     => "Y-Y--"
  "I can do 2. Saturday"                   => "-Y-YY"
  "I can do 2. Sat 16 Jan"                 => "-Y-YY"
  "I can do 2. Friday (3)"                 => "-YY--"
  "I can do 2 and 4. Tuesday and Friday"   => "YYYY-"
  "I can do 2 on Thursday. 1 and 3"        => "YYY--"
  "I can do 2. Not Tuesday or Friday"      => "NYN--"
  "I can do 2. Yes to Tuesday not Friday"  => "YYN--"
  "I can do 2. See you Tuesday and Friday" => "?Y?-- which_shift"
  "Not 2. Yes to Tuesday and Friday"       => "YNY--"
  "I can do 1 or 2"                        => "EE---"
  "2.\n4.\n5."                             => "-Y-YY"
  "2. Thursday\n3. Friday"                 => "-YY--"
  "2) Thursday and Saturday"               => "-Y-YY"
}

expect clauses_set_aside(long_week(), "I can do 2! Tuesday and Friday work") == ["I can do 2"]

test "a count before a list is never booked as a shift" {
  (counts, list, meant) = each(
    (["1", "one"], "Friday", [2]),
    (["1", "one"], "Sat pm", [5]),
    (["2", "two"], "1 and 3", [1, 3]),
    (["2", "two"], "Thursday and Saturday", [1, 3, 4, 5]),
    (["2", "two"], "14 Jan am and 5", [1, 5]),
    (["3", "three"], "1, 2 and 4", [1, 2, 4]),
    (["3", "three"], "Friday, Sat am and Sat pm", [2, 4, 5]),
  )

  opening = each("", "I can do ", "I can only do ", "Put me down for ")
  for count in counts {
    for joint in [", LIST", ": LIST", " (LIST)", "\nLIST"] {
      expect_only(meant, week(), opening + count + joint.replace("LIST", list))
    }
  }
}

// A drawn offer may lack some of the shifts that are listed.
test "a count in a clause of its own books nothing" (slots: Slots, picks: [u8; 4], wording: u8) {
  names: List<Text> = [
    "1", "shift 3", "#5", "Thursday", "Fri", "the 16th", "Sat 23 Jan", "Sunday morning",
    "2 on Friday", "Monday",
  ]

  frames: List<Text> = ["LIST", "LIST would be fine", "Yes to LIST please", "Maybe LIST"]
  count = 1 + pick_number(3, wording)
  listed = picks[..count].map(pick => pick_from(names, pick))

  // "Fri, the 16th" would be two names for one day.
  list = "{listed[1..].join(", ")} and {listed[0]}".replace(", the", " and the")
  for opening in ["", "I can do ", "Hi, put me down for ", "Yes to 1 and 4. Maybe "] {
    for mark in [". ", "! ", "; ", "… ", "... ", "? ", ".\n", ") "] {
      // That's how the offer numbers its lines.
      if opening.is_empty() and mark == ") " { continue }
      reply = "{opening}{count}{mark}{pick_from(frames, wording).replace("LIST", list)}"
      expect_only([], offer_of(slots), reply)
    }
  }
}
