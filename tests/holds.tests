// A clause that's held is set aside once, for the first of its reasons, and holds up every yes.

import ./helpers/outcomes { with_clauses }

// Each has several reasons to be set aside.
test with_clauses {
  "Friday +1?"      => ("--?-- question", ["Friday +1?"])
  "Friday +1 Bob?"  => ("--?-- unknown_words", ["Friday +1 Bob?"])
  "No 2 please Bob" => ("-?--- unknown_words", ["No 2 please Bob"])
  "No 2 please +1"  => ("-?--- which_shift", ["No 2 please +1"])
  "Yes 2 sorry 16"  => ("-?--- ambiguous", ["Yes 2 sorry 16"])
}

// The later reason still holds up the yes, though a question by itself wouldn't.
test with_clauses {
  "Yes to 1. Friday +1?"    => ("?-?-- question", ["Friday +1?"])
  "Yes to 1. Friday or 16?" => ("?-?-- question", ["Friday or 16?"])
}

// These words are only known as part of a longer phrase.
test with_clauses {
  "Yes to 1. 2 depends"      => ("??--- unknown_words", ["2 depends"])
  "Yes to 1. March"          => ("?---- unknown_words", ["March"])
  "Yes to 1. Friday through" => ("?-?-- unknown_words", ["Friday through"])
}

// A refusal of other shifts still stands.
test with_clauses {
  "Not 5. 1 and 2, 3 doesn't work"             => ("???-N which_shift", ["1 and 2, 3 doesn't work"])
  "Yes to 5. 1 and 2, 3 doesn't work"          => ("???-? which_shift", ["1 and 2, 3 doesn't work"])
  "Can't do Thursday morning but I can do 1pm" => ("-N--? ambiguous", ["I can do 1pm"])
}
