// A second name for a shift, as in "2 (Friday)", has to agree with the first.

import ./helpers/outcomes { expect_only, thu_fri_thu_sat_sat, tue_thu_fri_sat_sat }
import ./helpers/phrasing { names_of_shifts }
import ./helpers/samples { week }

// A second name for a shift adds no other shift.
test thu_fri_thu_sat_sat {
  "I can do Friday, Jan 16 please" => "-?-?? which_shift"
  "1 (Friday)"                     => "??--- which_shift"
  "Saturday (2)"                   => "-?-?? which_shift"
}

// Here the two names agree.
test thu_fri_thu_sat_sat {
  "I can do Friday, Jan 15 please"     => "-Y---"
  "1 and 2 (Thursday am and Friday)"   => "YY---"
  "Friday (2) and Saturday don't work" => "-N-NN"
  "Yes to 1 (2 is no good)"            => "YN---"
}

// A task as a second name has to fit all that the first one names.
test tue_thu_fri_sat_sat {
  "3 (packing)"                      => "--Y--"
  "Packing (3)"                      => "--Y--"
  "2 (sorting)"                      => "-Y---"
  "Not 2 (sorting)"                  => "-N---"
  "Sorting (Thursday)"               => "-Y---"
  "3 (packing) and Saturday"         => "--YYY"
  "1 and 3 (front desk and packing)" => "Y-Y--"
  "Both sorting shifts (2 and 5)"    => "-Y--Y"
  "Deliveries (driving)"             => "---Y-"
  "2 (packing)"                      => "-??-- which_shift"
  "3 and 1 (packing)"                => "?-?-- which_shift"
  "Packing (Thursday)"               => "-??-- which_shift"
  "Saturday (sorting)"               => "-?-?? which_shift"
  "Deliveries (Saturday)"            => "---?? which_shift"
  "Tuesday and Friday (packing)"     => "?-?-- which_shift"
}

test "two names for one shift book nothing if they disagree" {
  frame = each("NAMES", "I can do NAMES please", "NAMES is fine")
  for names in names_of_shifts {
    for others in names_of_shifts.filter(it => it != names) {
      bracketed = names.flat_map(name => others.map(other => "{name} ({other})"))
      for both in bracketed + ["{names[0]}, {others[1]}", "{names[0]} {others[1]}"] {
        expect_only([], week(), frame.replace("NAMES", both))
      }
    }
  }
}
