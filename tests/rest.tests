// "The rest" is the rest of the whole offer, and is held if it may be just the rest of a day.

import /src/vocabulary { phrases }
import ./helpers/outcomes {
  clauses_set_aside, expect_only, thu_fri_thu_sat_sat, tue_thu_fri_sat_sat,
}
import ./helpers/phrasing { pick_from }
import ./helpers/samples { Slots, long_week, offer_of, week }

// These are about Saturday's other shifts.
test thu_fri_thu_sat_sat {
  "Can't do 4 but anything else on Saturday works" => "---?? which_shift"
  "Yes to 4, the rest on Saturday don't work"      => "---?? which_shift"
  "I can do the others on Saturday I think"        => "---?? which_shift"
}

// Beside a yes to a day, "the rest" may be just the rest of that day.
test tue_thu_fri_sat_sat {
  "On Saturday, I can't do 4 but the others are fine" => "---N? ambiguous"
  "Saturday, not 4, any other is fine"                => "---N? ambiguous"
  "The rest are fine. Yes to the 16th, but not 4"     => "---N? ambiguous"
  "On Sunday, I can't do 4 but the others are fine"   => "---N- not_offered ambiguous"
  "Friday or Saturday. The rest are fine"             => "--??? ambiguous"
  "Saturday. Yes to the rest except 2"                => "-?-?? ambiguous"
}

// None of these says yes both to a day and to the rest.
test tue_thu_fri_sat_sat {
  "Can't do Saturday morning, the rest are fine" => "YYYNY"
  "Yes to Tuesday, no to the rest"               => "YNNNN"
  "Yes to Tuesday, the rest if needed"           => "YCCCC"
  "Yes to 4, the rest are fine"                  => "YYYYY"
  "Maybe Saturday, the rest are fine"            => "YYYCC"
  "Can't do Sunday, the rest are fine"           => "YYYYY not_offered"
  "Sunday won't work. The rest are fine"         => "YYYYY not_offered"
  "Yes to 4 not Sunday. The rest are fine"       => "YYY?Y not_offered"
  "Not 4. Sunday. The rest are fine"             => "YYYNY not_offered"
  "Saturday? The rest are fine"                  => "YYY?? question"
  "The rest are fine. See you Saturday"          => "YYYYY"
}

expect clauses_set_aside(long_week(), "On Saturday, I can't do 4 but the others are fine")
  == ["the others are fine"]

test "the rest of a day books no other day" {
  day = each("on Saturday", "Saturday", "the 16th", "on the weekend")
  frame = each(
    "Can't do 4 but REST would be fine",
    "4 please, REST won't work",
    "I can do REST I think",
    "Not 4. Yes to REST",
  )

  for phrase, words in phrases {
    if words is [.., :rest] {
      expect_only([4, 5], week(), frame.replace("REST", "{phrase} {day}"))
    }
  }
}

// A drawn offer may have no Saturday, or two.
test "the rest books nothing beside a yes to a day, wherever the two stand" (
  slots: Slots,
  pick: u8,
) {
  days: List<Text> = [
    "On Saturday",
    "Saturday",
    "I can do the 16th",
    "Sat am is fine",
    "Yes to the weekend",
    "Yes to 4 on Saturday",
    "Any Saturday shift",
    "Nothing but Saturday",
    "Yes to Saturday not 4",
    "Not 4 yes to Saturday",
  ]

  day = pick_from(days, pick)
  for phrase, words in phrases {
    if words is not [:rest] | [:any_one, :rest] { continue }
    for frame in [
      "DAY, I can't do 4 but REST would be fine",
      "DAY. Yes to REST",
      "I can do REST. DAY",
      "DAY, or I can do REST",
    ] {
      expect_only([], offer_of(slots), frame.replace("DAY", day).replace("REST", phrase))
    }
  }
}
