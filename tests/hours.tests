// A range such as "2-4" may be hours, and not shifts.

import ./helpers/outcomes { clauses_set_aside, expect_held_up_in, tue_thu_fri_sat_sat }
import ./helpers/phrasing { jumbles, pick_from }
import ./helpers/samples { Slots, long_week, offer_of }

// A range may be hours once the reply names a day or a time.
test tue_thu_fri_sat_sat {
  "I can do 2-4 on Saturday"                 => "---?? not_offered"
  "Saturday is fine but I can't do 2-3"      => "---?? which_shift"
  "Friday is fine. I can do 2-4"             => "--?-- which_shift"
  "2-4 please"                               => "-YYY-"
  "shifts 2-4, not Tuesday"                  => "NYYY-"
  "#2 to 4, not Tuesday"                     => "NYYY-"
  "numbers 2-4. See you Thursday"            => "-YYY-"
  "all shifts 2-4, not Tuesday"              => "NYYY-"
  "Good morning! 2-4 please"                 => "-YYY-"
  "I'm free 2-4"                             => "-YYY-"
  "2 to 4 please, not Tuesday"               => "N---- which_shift"
  "shifts 1-2 and 3-4. Not Sat pm"           => "??--N which_shift"
  "1 please. Saturday 9-12"                  => "Y--Y-"
  "4 please. See you Saturday 9-12"          => "---Y-"
  "2-3 please. Not Saturday, no to the rest" => "N--NN which_shift"
}

fn set_aside_from(reply: Str) -> List<Text> { clauses_set_aside(long_week(), reply) }

test set_aside_from {
  "I can do 2-4 on Saturday"            => ["I can do 2-4 on Saturday"]
  "Saturday is fine but I can't do 2-3" => ["I can't do 2-3"]
  "Friday is fine. I can do 2-4"        => ["I can do 2-4"]
}

const hours_wordings: List<Text> = [
  "I can do _ on Saturday",
  "Friday is fine. Not _",
  "_ please. See you on the 16th",
  "_ works. No mornings",
  "Yes to _. 5 if it's the afternoon",
  "Saturday if I can do _",
  "Tuesday _?",
  "See you Saturday, _",
]

type Hour = Int where 1 <= it <= 12

test "hours book nothing, unless they're beside a day that has a shift at just those hours" (
  slots: Slots,
  picks: List<u8>,
  from: Hour,
  to: Hour,
  wording: u8,
  dash: u8,
) {
  hours = "{from}{pick_from(["-", " – ", " to "], dash)}{to}"
  frame = pick_from(hours_wordings, wording)
  for shifts in [long_week(), offer_of(slots)] {
    is_a_shift = shifts.any(shift => {
      is_beside_its_day = (shift.date.weekday() == 6 and frame.contains("_ on Saturday"))
        or (shift.date.weekday() == 2 and frame.contains("Tuesday _"))
      is_beside_its_day and shift.start / 60 % 12 == from % 12 and shift.end / 60 % 12 == to % 12
    })

    if is_a_shift { continue }
    for jumble in jumbles(picks.first_items(6)) + ["Hi"] {
      expect_held_up_in(shifts, "{jumble}. Thanks. {frame.replace("_", hours)}", hours)
    }
  }
}
