// A question goes to the coordinator, and books nothing.

import ./helpers/outcomes { thu_fri_thu_sat_sat }

// It may or may not have a question mark.
test thu_fri_thu_sat_sat {
  "Can I do 2" => "-?--- unknown_words"
  "2 is ok?"   => "-?--- question"
}

// A question stays one when the next clause is joined to it.
test thu_fri_thu_sat_sat {
  "Saturday? But except 4" => "---?? question"
  "If needed 2? But 3"     => "-??-- question"
}
