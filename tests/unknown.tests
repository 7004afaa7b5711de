// A clause with an unknown word holds up every yes, whichever shifts it seems to be about.

import ./helpers/outcomes { clauses_set_aside, outcome }
import ./helpers/samples { long_week }

fn with_an_unknown_word(reply: Str) -> (Text, List<Text>) {
  (outcome(long_week(), reply), clauses_set_aside(long_week(), reply))
}

test with_an_unknown_word {
  "Can't do Friday Satruday, the rest are fine" => ("????? unknown_words", ["Can't do Friday Satruday"])
  "Yes to 1, sorry, Friday is best"             => ("?-?-- unknown_words", ["Friday is best"])
  "Yes to 1, Saturday's scan will decide"       => ("?--?? unknown_words", ["Saturday's scan will decide"])
  "2 or 3. Saturday's scan will decide"         => ("-???? unknown_words", ["Saturday's scan will decide"])
  "Yes to 1, not 2. I am working Friday"        => ("?N?-- unknown_words", ["I am working Friday"])
}

fn with_known_words(reply: Str) -> Text { outcome(long_week(), reply) }

test with_known_words {
  "Yes to 1. Friday?"        => "Y-?-- question"
  "1 please. See you Friday" => "Y-?-- which_shift"
}
