// An "any" or an "either" makes a choice of the shifts after it, whatever comes before it.

import /shifts { read_reply }
import ./helpers/outcomes { verdict }
import ./helpers/samples { long_week, sarah_and_dave }

test verdict {
  "Can't do Friday - any other day is fine"          => "EENEE [1, 2, 4, 5]"
  "Can't do Friday any other day is fine"            => "EENEE [1, 2, 4, 5]"
  "Can't do Friday: any other day is fine"           => "EENEE [1, 2, 4, 5]"
  "Can't do Friday sorry any other day is fine"      => "EENEE [1, 2, 4, 5]"
  "Can't do Friday - any day is fine"                => "EENEE [1, 2, 4, 5]"
  "Not Friday - one of the others is fine"           => "EENEE [1, 2, 4, 5]"
  "Not Friday one of the others is fine"             => "EENEE [1, 2, 4, 5]"
  "Not Friday - either Saturday shift is fine"       => "--NEE [4, 5]"
  "Can't do 1, 2 or 3 - any other day is fine"       => "NNNEE [4, 5]"
  "Yes to 1 and 2 - either Saturday shift works too" => "YY-EE [4, 5]"
  "Thursday and Friday any time Saturday works too"  => "-EEEE [2, 3] [4, 5]"
}

test "the refusal and the choice each keep their own words" {
  reading = read_reply(long_week(), "Can't do Friday - any other day is fine", sarah_and_dave)
  for index, decision in reading.decisions {
    expect decision.phrases
      == [if index == 2 { "Can't do Friday" } else { "any other day is fine" }]
  }

  expect reading.confirmation.lines().last() == "We'll book at most one of 1, 2, 4 and 5."
}

// Here it goes with the shifts before it, or there's none.
test verdict {
  "Can't do Friday - the rest are fine"         => "YYNYY"
  "Can't do Friday either - the rest are fine"  => "YYNYY"
  "Can't do Friday either I can do Saturday"    => "--NYY"
  "Can't do Friday, Saturday any time is fine"  => "--NEE [4, 5]"
  "Friday no Saturday any time works"           => "--NEE [4, 5]"
  "Can't do Saturday any time except 9am"       => "---YN"
  "I can do Saturday any time Friday works too" => "--YEE [4, 5]"
  "Thursday any time Saturday any time"         => "-Y-EE [4, 5]"
  "I can do Saturday either Friday works too"   => "--YEE [4, 5]"
  "Can't do 2 either 👍"                        => "held"
}

// An apology may be a refusal.
test verdict {
  "Sorry 3 any other day"      => "held"
  "3 :( any other day is fine" => "held"
}
