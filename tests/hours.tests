// A range such as "2-4" may be hours, and not shifts.

import ./helpers/outcomes { clauses_set_aside, tue_thu_fri_sat_sat }
import ./helpers/samples { long_week }

// A range may be hours once the reply names a day or a time.
test tue_thu_fri_sat_sat {
  "I can do 2-4 on Saturday"                 => "---?? not_offered"
  "Saturday is fine but I can't do 2-3"      => "---?? which_shift"
  "Friday is fine. I can do 2-4"             => "--?-- which_shift"
  "2-4 please"                               => "-YYY-"
  "shifts 2-4, not Tuesday"                  => "NYYY-"
  "#2 to 4, not Tuesday"                     => "NYYY-"
  "numbers 2-4. See you Thursday"            => "-YYY-"
  "all shifts 2-4, not Tuesday"              => "NYYY-"
  "Good morning! 2-4 please"                 => "-YYY-"
  "I'm free 2-4"                             => "-YYY-"
  "2 to 4 please, not Tuesday"               => "N---- which_shift"
  "shifts 1-2 and 3-4. Not Sat pm"           => "??--N which_shift"
  "1 please. Saturday 9-12"                  => "Y--Y-"
  "4 please. See you Saturday 9-12"          => "---Y-"
  "2-3 please. Not Saturday, no to the rest" => "N--NN which_shift"
}

fn set_aside_from(reply: Str) -> List<Text> { clauses_set_aside(long_week(), reply) }

test set_aside_from {
  "I can do 2-4 on Saturday"            => ["I can do 2-4 on Saturday"]
  "Saturday is fine but I can't do 2-3" => ["I can't do 2-3"]
  "Friday is fine. I can do 2-4"        => ["I can do 2-4"]
}
