// The number in "Friday +1" may count guests.

import ./helpers/outcomes { expect_held_up, tue_thu_fri_sat_sat }
import ./helpers/phrasing { jumbles, pick_from }
import ./helpers/samples { Number, Slots }

// A number after a plus may count guests, unless it carries on a list of numbers.
test tue_thu_fri_sat_sat {
  "Friday +1"                 => "--?-- which_shift"
  "2 (+1)"                    => "-?--- which_shift"
  "1+3"                       => "Y-Y--"
  "1 + 2 plus 4"              => "YY-Y-"
  "2-3+5"                     => "-YY-Y"
  "one plus three"            => "Y-Y--"
  "Friday + shift 1"          => "Y-Y--"
  "Friday + 16 Jan"           => "--YYY"
  "Friday plus Saturday"      => "--YYY"
  "3+1"                       => "--?-- which_shift"
  "2+2"                       => "-?--- which_shift"
  "1+3+1"                     => "?-?-- which_shift"
  "1 (+2)"                    => "?---- which_shift"
  "1) +2"                     => "?---- which_shift"
  "Jan 14 + 1-2"              => "-?--- which_shift"
  "2 please. Friday plus one" => "-??-- which_shift"
  "Not Tuesday. Friday +1"    => "N-?-- which_shift"
}

const guest_wordings: List<Text> = [
  "Friday _",
  "5 _",
  "2 (_)",
  "Yes to 1. Saturday morning_",
  "2) _",
  "Yes to 1, _",
  "16 Jan _",
  "_ for Friday",
  "Yes to 1. Friday if needed _",
  "4 please. See you Saturday _",
]

test "a guest books nothing" (slots: Slots, picks: List<u8>, count: Number, wording: u8, sign: u8) {
  guests = "{pick_from(["+", "+ ", " Plus "], sign)}{count}"
  for jumble in jumbles(picks.first_items(6)) + ["Hi"] {
    reply = "{jumble}. Thanks.\n{pick_from(guest_wordings, wording).replace("_", guests)}"
    expect_held_up(slots, reply, guests.trim())
  }
}
