// An "any" or an "either" makes a choice of the shifts after it, whatever comes before it.

import /shifts { read_reply }
import /src/vocabulary { phrases }
import ./helpers/outcomes { expect_only, outcome, rosters, thu_fri_thu_sat_sat, verdict }
import ./helpers/phrasing { jumbles, pick_from }
import ./helpers/samples { Slots, long_week, offer_of, sarah_and_dave, week }

test verdict {
  "Can't do Friday - any other day is fine"          => "EENEE [1, 2, 4, 5]"
  "Can't do Friday any other day is fine"            => "EENEE [1, 2, 4, 5]"
  "Can't do Friday: any other day is fine"           => "EENEE [1, 2, 4, 5]"
  "Can't do Friday sorry any other day is fine"      => "EENEE [1, 2, 4, 5]"
  "Can't do Friday - any day is fine"                => "EENEE [1, 2, 4, 5]"
  "Not Friday - one of the others is fine"           => "EENEE [1, 2, 4, 5]"
  "Not Friday one of the others is fine"             => "EENEE [1, 2, 4, 5]"
  "Not Friday - either Saturday shift is fine"       => "--NEE [4, 5]"
  "Can't do 1, 2 or 3 - any other day is fine"       => "NNNEE [4, 5]"
  "Yes to 1 and 2 - either Saturday shift works too" => "YY-EE [4, 5]"
  "Thursday and Friday any time Saturday works too"  => "-EEEE [2, 3] [4, 5]"
}

test "the refusal and the choice each keep their own words" {
  reading = read_reply(long_week(), "Can't do Friday - any other day is fine", sarah_and_dave)
  for index, decision in reading.decisions {
    expect decision.phrases
      == [if index == 2 { "Can't do Friday" } else { "any other day is fine" }]
  }

  expect reading.confirmation.lines().last() == "We'll book at most one of 1, 2, 4 and 5."
}

// Here it goes with the shifts before it, or there's none.
test verdict {
  "Can't do Friday - the rest are fine"         => "YYNYY"
  "Can't do Friday either - the rest are fine"  => "YYNYY"
  "Can't do Friday either I can do Saturday"    => "--NYY"
  "Can't do Friday, Saturday any time is fine"  => "--NEE [4, 5]"
  "Friday no Saturday any time works"           => "--NEE [4, 5]"
  "Can't do Saturday any time except 9am"       => "---YN"
  "I can do Saturday any time Friday works too" => "--YEE [4, 5]"
  "Thursday any time Saturday any time"         => "-Y-EE [4, 5]"
  "I can do Saturday either Friday works too"   => "--YEE [4, 5]"
  "Can't do 2 either 👍"                        => "held"
}

// An apology may be a refusal.
test verdict {
  "Sorry 3 any other day"      => "held"
  "3 :( any other day is fine" => "held"
}

// The "either" is about shifts that the reply has just named, and not about the rest of the offer.
test thu_fri_thu_sat_sat {
  "I can't do Friday and Saturday, but I can do one or the other" => "????? ambiguous"
  "Can't do 1 and 2, not both"                                    => "????? ambiguous"
  "Sunday or Monday, either is fine"                              => "????? not_offered ambiguous"
  "I'm free Sunday, mornings are good"                            => "??-?- not_offered ambiguous"
}

// Every phrase that can stand for some shifts without naming them, such as "either" or "mornings".
fn references() -> List<Text> {
  phrases.filter_map((phrase, words) => {
    if words is [:any_one | :all | :both | :period(..)] | [:any_one, :period(..)] {
      copy phrase
    } else {
      none
    }
  })
}

test "whatever refers back to shifts that aren't offered books nothing" (slots: Slots, pick: u8) {
  elsewhere = ["Monday", "I can do Monday or Tuesday", "I'm free on the 30th", "yes to 8 and 9"]
  opening = pick_from(elsewhere, pick)
  for shifts in [offer_of(slots), offer_of(slots[..1])] {
    for answer in references().map(it => "{it} would be fine") + ["yes", "not both"] {
      expect_only([], shifts, "{opening}, {answer}")
      expect_only([], shifts, "{answer}. {opening}")
    }
  }
}

test "whatever refers back to shifts that can't all be done books no others" {
  (list, meant) = each(("1 and 2", [1, 2]), ("Saturday", [4, 5]), ("Friday and 5", [2, 5]))
  for phrase, words in phrases {
    if words is not [:any_one] | [:answer(:yes, _), :any_one] { continue }
    for frame in ["LIST, but ANY", "LIST. ANY would be fine", "LIST but I can do ANY"] {
      expect_only(meant, week(), "I can't do " + frame.replace("LIST", list).replace("ANY", phrase))
    }
  }
}

const pauses: List<Text> = [" ", " - ", ": ", " — ", " thanks ", " :( "]

test "no roster has two of the shifts after an any, whatever comes before it" (
  picks: List<u8>,
  wording: [u8; 2],
) {
  anys = phrases.filter_map((phrase, words) => if words is [:any_one] { copy phrase } else { none })
  any_one = pick_from(anys, wording[0])
  pause = pick_from(pauses, wording[1])

  openings: List<Text> = ["Not 3", "I can do 1", "1 and 2", "All but Friday", "No to the rest"]
  for opening in openings + jumbles(picks.first_items(5)) {
    for list in ["Saturday", "4 and 5", "the 16th"] {
      reply = "{opening}{pause}{any_one} {list} would be fine"
      has_both = rosters(read_reply(long_week(), reply)).any(it => it.has(4) and it.has(5))
      expect (reply, has_both) == (reply, false)
    }
  }
}

test "after a refusal, an any gives the choice that it gives after a comma" (
  slots: Slots,
  wording: [u8; 2],
) {
  refusals: List<Text> = [
    "Not 1",
    "Can't do Friday",
    "No Saturday morning",
    "I'm away Thursday and Friday",
    "Sorry I can't do 1, 2 or 3",
    "Neither 1 nor 2",
  ]

  refusal = pick_from(refusals, wording[0])
  pause = pick_from(pauses[..4], wording[1])
  for choice in [
    "any other day",
    "anything else",
    "one of the others",
    "any morning",
    "either Saturday shift",
    "any of 3, 4 and 5",
    "either Sunday or Thursday",
    "any time Saturday",
    "just one of the rest",
  ] {
    for ending in [" is fine", " 👍", " if needed", " except 4 works", " is no good", ""] {
      for shifts in [long_week(), offer_of(slots)] {
        reply = "{refusal}{pause}{choice}{ending}"
        expect (reply, outcome(shifts, reply))
          == (reply, outcome(shifts, "{refusal}, {choice}{ending}"))
      }
    }
  }
}
