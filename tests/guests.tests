// The number in "Friday +1" may count guests.

import ./helpers/outcomes { tue_thu_fri_sat_sat }

// A number after a plus may count guests, unless it carries on a list of numbers.
test tue_thu_fri_sat_sat {
  "Friday +1"                 => "--?-- which_shift"
  "2 (+1)"                    => "-?--- which_shift"
  "1+3"                       => "Y-Y--"
  "1 + 2 plus 4"              => "YY-Y-"
  "2-3+5"                     => "-YY-Y"
  "one plus three"            => "Y-Y--"
  "Friday + shift 1"          => "Y-Y--"
  "Friday + 16 Jan"           => "--YYY"
  "Friday plus Saturday"      => "--YYY"
  "3+1"                       => "--?-- which_shift"
  "2+2"                       => "-?--- which_shift"
  "1+3+1"                     => "?-?-- which_shift"
  "1 (+2)"                    => "?---- which_shift"
  "1) +2"                     => "?---- which_shift"
  "Jan 14 + 1-2"              => "-?--- which_shift"
  "2 please. Friday plus one" => "-??-- which_shift"
  "Not Tuesday. Friday +1"    => "N-?-- which_shift"
}
