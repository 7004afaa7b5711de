// "The rest" is the rest of the whole offer, and is held if it may be just the rest of a day.

import ./helpers/outcomes { clauses_set_aside, thu_fri_thu_sat_sat, tue_thu_fri_sat_sat }
import ./helpers/samples { long_week }

// These are about Saturday's other shifts.
test thu_fri_thu_sat_sat {
  "Can't do 4 but anything else on Saturday works" => "---?? which_shift"
  "Yes to 4, the rest on Saturday don't work"      => "---?? which_shift"
  "I can do the others on Saturday I think"        => "---?? which_shift"
}

// Beside a yes to a day, "the rest" may be just the rest of that day.
test tue_thu_fri_sat_sat {
  "On Saturday, I can't do 4 but the others are fine" => "---N? ambiguous"
  "Saturday, not 4, any other is fine"                => "---N? ambiguous"
  "The rest are fine. Yes to the 16th, but not 4"     => "---N? ambiguous"
  "On Sunday, I can't do 4 but the others are fine"   => "---N- not_offered ambiguous"
  "Friday or Saturday. The rest are fine"             => "--??? ambiguous"
  "Saturday. Yes to the rest except 2"                => "-?-?? ambiguous"
}

// None of these says yes both to a day and to the rest.
test tue_thu_fri_sat_sat {
  "Can't do Saturday morning, the rest are fine" => "YYYNY"
  "Yes to Tuesday, no to the rest"               => "YNNNN"
  "Yes to Tuesday, the rest if needed"           => "YCCCC"
  "Yes to 4, the rest are fine"                  => "YYYYY"
  "Maybe Saturday, the rest are fine"            => "YYYCC"
  "Can't do Sunday, the rest are fine"           => "YYYYY not_offered"
  "Sunday won't work. The rest are fine"         => "YYYYY not_offered"
  "Yes to 4 not Sunday. The rest are fine"       => "YYY?Y not_offered"
  "Not 4. Sunday. The rest are fine"             => "YYYNY not_offered"
  "Saturday? The rest are fine"                  => "YYY?? question"
  "The rest are fine. See you Saturday"          => "YYYYY"
}

expect clauses_set_aside(long_week(), "On Saturday, I can't do 4 but the others are fine")
  == ["the others are fine"]
