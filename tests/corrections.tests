// An apology may refuse a shift, or take back what came before it.

import /src/vocabulary { phrases }
import ./helpers/outcomes { expect_only, thu_fri_thu_sat_sat }
import ./helpers/phrasing { list_items }
import ./helpers/samples { Slots, offer_of, week }

// The apology may be for the shifts before it, or for those after it.
test thu_fri_thu_sat_sat {
  "2, sorry"                  => "-?--- ambiguous"
  "yes 1, sorry 2"            => "??--- ambiguous"
  "yes 1 sorry 2"             => "??--- ambiguous"
  "yes 1 sorry yes 2"         => "??--- ambiguous"
  "yes 1, no sorry 2"         => "??--- ambiguous"
  "yes to 1, sorry, yes to 2" => "??--- ambiguous"
}

// A correction takes back a yes, even if its own shifts can't be found.
test thu_fri_thu_sat_sat {
  "Yes to Friday, sorry, Sunday"         => "-?--- ambiguous"
  "Yes to 5, sorry I can do 1 on Friday" => "??--? ambiguous"
  "Yes to 1, sorry, yes, 2"              => "??--- ambiguous ambiguous"
  "Thursday but Friday (4)"              => "????- ambiguous"
  "Yes to 1, sorry, I can't do Sunday"   => "Y---- not_offered"
}

test "a shift that comes with an apology isn't booked by the yes to another" {
  for phrase, words in phrases {
    if words is not [:apology] { continue }
    for joint in [" ", " and ", " or ", ", "] {
      expect_only([4, 5], week(), "Friday {phrase}{joint}Saturday is fine")
    }
  }
}

test "a correction holds up the yes before it, whatever shifts it names" (slots: Slots) {
  muddles: List<Text> = [
    "Monday", "9", "1 (Friday)", "Friday 16th", "Saturday 2", "2, 1 and 3", "2?",
  ]
  for name in list_items + muddles {
    for correction in [
      ", sorry, NAME",
      ", sorry NAME",
      ". Sorry, I can do NAME",
      ", sorry, I can do:\nNAME",
    ] {
      expect_only([], offer_of(slots), "Yes to 1" + correction.replace("NAME", name))
    }
  }
}
