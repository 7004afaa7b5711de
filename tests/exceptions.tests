// Shifts that are taken out of a group, as in "all but 2".

import ./helpers/outcomes { thu_fri_thu_sat_sat }

// An exception gets the opposite answer.
test thu_fri_thu_sat_sat {
  "all but 2"                                => "YNYYY"
  "all but not 2"                            => "YNYYY"
  "yes to everything, except 2 and Saturday" => "YNYNN"
  "all except 2 don't work"                  => "-?--- ambiguous"
  "anything but Thursday is fine"            => "NENEE"
  "Saturday except mornings"                 => "---NY"
  "can't do any apart from 2"                => "NYNNN"
  "nothing but 1 or 2"                       => "EENNN"
  "not Saturday, except 4"                   => "---YN"
}

// It isn't clear what's excepted, or from what.
test thu_fri_thu_sat_sat {
  "weekdays but Friday"  => "???-- ambiguous"
  "all except the rest"  => "----- ambiguous"
  "Saturday except 1"    => "?--?? ambiguous"
  "yes to all. Except 2" => "????? ambiguous ambiguous"
}

// An exception to a maybe doesn't refuse Friday.
test thu_fri_thu_sat_sat {
  "Not sure about anything except Friday" => "-?--- ambiguous"
}
