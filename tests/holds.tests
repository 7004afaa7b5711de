// When an unclear clause holds up every yes, and which reason the coordinator is given for it.

import /shifts { read_reply }
import /src/reading { Unclear }
import ./helpers/outcomes { thu_fri_thu_sat_sat, with_clauses }
import ./helpers/samples { week }

// A clause with several reasons is set aside once, for the first of them.
test with_clauses {
  "Friday +1?"      => ("--?-- question", ["Friday +1?"])
  "Friday +1 Bob?"  => ("--?-- unknown_words", ["Friday +1 Bob?"])
  "No 2 please Bob" => ("-?--- unknown_words", ["No 2 please Bob"])
  "No 2 please +1"  => ("-?--- which_shift", ["No 2 please +1"])
  "Yes 2 sorry 16"  => ("-?--- ambiguous", ["Yes 2 sorry 16"])
}

// The later reason still holds up the yes, though a question by itself wouldn't.
test with_clauses {
  "Yes to 1. Friday +1?"    => ("?-?-- question", ["Friday +1?"])
  "Yes to 1. Friday or 16?" => ("?-?-- question", ["Friday or 16?"])
}

// These words are only known as part of a longer phrase.
test with_clauses {
  "Yes to 1. 2 depends"      => ("??--- unknown_words", ["2 depends"])
  "Yes to 1. March"          => ("?---- unknown_words", ["March"])
  "Yes to 1. Friday through" => ("?-?-- unknown_words", ["Friday through"])
}

// A refusal of other shifts still stands.
test with_clauses {
  "Not 5. 1 and 2, 3 doesn't work"             => ("???-N which_shift", ["1 and 2, 3 doesn't work"])
  "Yes to 5. 1 and 2, 3 doesn't work"          => ("???-? which_shift", ["1 and 2, 3 doesn't work"])
  "Can't do Thursday morning but I can do 1pm" => ("-N--? ambiguous", ["I can do 1pm"])
}

// An unclear clause holds up every yes, unless it's plainly about other shifts.
test thu_fri_thu_sat_sat {
  "yes to 1, 2 is my birthday"            => "??--- unknown_words"
  "yes to 1. 2 is indoors?"               => "??--- unknown_words"
  "yes to 1. 2 is ok?"                    => "Y?--- question"
  "yes to 1. Just 2?"                     => "??--- question"
  "yes to 1. Or 2?"                       => "??--- question"
  "yes to 1. Monday?"                     => "?---- question"
  "yes to 1. Is 2 indoors?"               => "??--- unknown_words"
  "yes to 1, not 9"                       => "Y---- not_offered"
  "yes to 1, not 2, just kidding"         => "?N--- unknown_words"
  "yes to 1, leaving at 3"                => "?---- unknown_words"
  "yes to 1, I'll tell you on Monday"     => "?---- unknown_words"
  "yes to 1, will confirm Friday"         => "??--- unknown_words"
  "yes to 1, 2 kids to find a sitter for" => "??--- unknown_words"
  "yes to 1, not 2 because of choir"      => "??--- unknown_words"
  "yes to 1, 2 hours max"                 => "??--- unknown_words"
  "yes to 1, actually I can do 2"         => "??--- unknown_words"
  "yes to 1, not 2 and tomorow"           => "??--- unknown_words"
}

test "the coordinator gets the volunteer's own words" {
  reading = read_reply(week(), "Yes to 1,  2 is Zoë’s recital. Not 1")
  expect reading.set_aside == [Unclear { phrase: "2 is Zoë’s recital", reason: :unknown_words }]
  expect reading.decisions[0].phrases == ["Yes to 1", "2 is Zoë’s recital", "Not 1"]
}
