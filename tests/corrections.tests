// An apology may refuse a shift, or take back what came before it.

import ./helpers/outcomes { thu_fri_thu_sat_sat }

// The apology may be for the shifts before it, or for those after it.
test thu_fri_thu_sat_sat {
  "2, sorry"                  => "-?--- ambiguous"
  "yes 1, sorry 2"            => "??--- ambiguous"
  "yes 1 sorry 2"             => "??--- ambiguous"
  "yes 1 sorry yes 2"         => "??--- ambiguous"
  "yes 1, no sorry 2"         => "??--- ambiguous"
  "yes to 1, sorry, yes to 2" => "??--- ambiguous"
}

// A correction takes back a yes, even if its own shifts can't be found.
test thu_fri_thu_sat_sat {
  "Yes to Friday, sorry, Sunday"         => "-?--- ambiguous"
  "Yes to 5, sorry I can do 1 on Friday" => "??--? ambiguous"
  "Yes to 1, sorry, yes, 2"              => "??--- ambiguous ambiguous"
  "Thursday but Friday (4)"              => "????- ambiguous"
  "Yes to 1, sorry, I can't do Sunday"   => "Y---- not_offered"
}
