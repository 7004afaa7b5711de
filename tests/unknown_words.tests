// A clause with an unknown word holds up every yes, whichever shifts it seems to be about.

import ./helpers/outcomes { tue_thu_fri_sat_sat, with_clauses }

test with_clauses {
  "Can't do Friday Satruday, the rest are fine" => ("????? unknown_words", ["Can't do Friday Satruday"])
  "Yes to 1, sorry, Friday is best"             => ("?-?-- unknown_words", ["Friday is best"])
  "Yes to 1, Saturday's scan will decide"       => ("?--?? unknown_words", ["Saturday's scan will decide"])
  "2 or 3. Saturday's scan will decide"         => ("-???? unknown_words", ["Saturday's scan will decide"])
  "Yes to 1, not 2. I am working Friday"        => ("?N?-- unknown_words", ["I am working Friday"])
}

// A clause of known words holds up only its own shifts.
test tue_thu_fri_sat_sat {
  "Yes to 1. Friday?"        => "Y-?-- question"
  "1 please. See you Friday" => "Y-?-- which_shift"
}
