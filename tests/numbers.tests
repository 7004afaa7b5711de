// Shifts that are named by their numbers.

import ./helpers/outcomes { thu_fri_thu_sat_sat }

// A number names its shift, and is a yes unless something says otherwise.
test thu_fri_thu_sat_sat {
  ""                          => "-----"
  "Hi, thanks!"               => "-----"
  "yes to 1 and 3"            => "Y-Y--"
  "1, 3 & 5 please"           => "Y-Y-Y"
  "Yes, shift #2"             => "-Y---"
  "not 1, 2 and 4"            => "NN-N-"
  "1, 2 and 4 don't work"     => "NN-N-"
  "can't do 1, 2 is fine"     => "NY---"
  "No, sorry, I can't make 2" => "-N---"
  "yes 1 no 2"                => "YN---"
  "1 no 2 yes"                => "NY---"
  "1. yes\n2. no\n3. yes"     => "YNY--"
  "1 and not 2, sorry"        => "YN---"
  "1-3"                       => "YYY--"
  "1) - 3)"                   => "YYY--"
  "can't do 3 to 5"           => "--NNN"
  "one and three"             => "Y-Y--"
  "number two"                => "-Y---"
  "Yes to 1. Sorry, can't do 2. 3 is fine too" => "YNY--"
  "not 1 but 2"               => "NY---"
  "yes to 1 and 2. Not 2"     => "YX---"
  "Sorry, can't make it"      => "NNNNN"
}

// Each of these would book a shift by mistake, if it were read a word at a time.
test thu_fri_thu_sat_sat {
  "yes to 1 and 6" => "?---- not_offered"
  "yes to 4-6"     => "---?? not_offered"
  "I can do 2-5"   => "-???? which_shift"
  "yes 1, 9-11"    => "?---- which_shift"
  "1 > 3"          => "?-?-- unknown_words"
  "3-1"            => "----- which_shift"
  "yes 2 all"      => "-?--- which_shift"
  "I can do 1.30"  => "----- not_offered"
}
