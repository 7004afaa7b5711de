// A number may say how many shifts, and not which.

import ./helpers/outcomes { clauses_set_aside, thu_fri_thu_sat_sat, tue_thu_fri_sat_sat }
import ./helpers/samples { long_week }

// A number may be a count with no list after it.
test thu_fri_thu_sat_sat {
  "I can do 2 shifts"   => "-?--- which_shift"
  "I can do two"        => "-?--- which_shift"
  "yes to 1 and 2, one" => "??--- which_shift"
}

// The first number says how many shifts, and not which.
test thu_fri_thu_sat_sat {
  "I can do two, Thursday and Saturday" => "????? which_shift"
  "I can do 2: 1 and 3"                 => "???-- which_shift"
  "I can do 2, 1 and 3"                 => "???-- which_shift"
  "I can only do 1, Friday"             => "??--- which_shift"
  "Friday and Saturday, 1 only"         => "??-?? which_shift"
  "I can do one or two"                 => "??--- which_shift"
}

// Here it can't be a count.
test thu_fri_thu_sat_sat {
  "I can do 2, 3 and 5" => "-YY-Y"
  "I can do 4, 1 and 3" => "Y-YY-"
  "1, Thursday morning" => "Y----"
}

// A lone number comes before a clause that lists just that many.
test tue_thu_fri_sat_sat {
  "I can do 2. Tuesday and Friday"                 => "???-- which_shift ambiguous"
  "I can do 2! Tuesday and Friday work"            => "???-- which_shift"
  "I can do 2; 1 and 3"                            => "???-- which_shift ambiguous"
  "I can do 2, Tuesday and Friday work"            => "???-- which_shift"
  "I can do 2? Tuesday and Friday work"            => "???-- question"
  "I can do 2. Yes to 3 and 5"                     => "-??-? which_shift"
  "I can do 2. Yes to Tuesday or Friday"           => "???-- which_shift"
  "I can do 2. Tuesday and Friday if needed"       => "???-- which_shift"
  "I can do 2. Yes to Tuesday and Sunday"          => "??--- which_shift not_offered"
  "I can do 2. Yes to Tuesday and Friday not 4"    => "???N- which_shift"
  "I can do 2. Yes to Saturday am and pm"          => "-?-?? which_shift"
  "I can do 2. Yes to Tuesday (1) and Fri, Jan 15" => "???-- which_shift which_shift"
  "I can do 2. 1 and 3 (Tue and Fri) work"         => "???-- which_shift"
  "I can do 2. 1 (Tue) and Friday work"            => "???-- which_shift which_shift"
  "I can do 2. Yes to 4-5"                         => "-?-?? which_shift"
  "Can't do 5 I can do 2. Yes to 1 and 3"          => "???-? which_shift"
  "2. 1 and 3"                                     => "???-- which_shift"
  "2. Yes to Tuesday and Friday"                   => "???-- which_shift"
}

// None of these has a lone number and then a list of just that many.
test tue_thu_fri_sat_sat {
  "I can do shift 2. Tuesday and Friday"   => "YYY--"
  "I can do #2. Tuesday and Friday"        => "YYY--"
  "I can do 4. Tuesday and Friday"         => "Y-YY-"
  "I can do 1. Friday"                     => "Y-Y--"
  "I can do 2. Saturday"                   => "-Y-YY"
  "I can do 2. Sat 16 Jan"                 => "-Y-YY"
  "I can do 2. Friday (3)"                 => "-YY--"
  "I can do 2 and 4. Tuesday and Friday"   => "YYYY-"
  "I can do 2 on Thursday. 1 and 3"        => "YYY--"
  "I can do 2. Not Tuesday or Friday"      => "NYN--"
  "I can do 2. Yes to Tuesday not Friday"  => "YYN--"
  "I can do 2. See you Tuesday and Friday" => "?Y?-- which_shift"
  "Not 2. Yes to Tuesday and Friday"       => "YNY--"
  "I can do 1 or 2"                        => "EE---"
  "2.\n4.\n5."                             => "-Y-YY"
  "2. Thursday\n3. Friday"                 => "-YY--"
  "2) Thursday and Saturday"               => "-Y-YY"
}

expect clauses_set_aside(long_week(), "I can do 2! Tuesday and Friday work") == ["I can do 2"]
