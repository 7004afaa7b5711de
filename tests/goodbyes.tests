// The shifts in "see you Saturday" are never booked by it.

import /shifts { read_reply }
import /src/offer { Shift }
import ./helpers/outcomes { booked, clauses_set_aside, outcome, tue_thu_fri_sat_sat }
import ./helpers/phrasing { joints, jumbles, pick_from }
import ./helpers/samples { Slots, long_week, offer_of, shift_on, week }

// A goodbye adds nothing if one of its shifts is offered, and otherwise holds up just those.
test tue_thu_fri_sat_sat {
  "I can do Saturday morning. See you Saturday!"     => "---Y-"
  "4 please, see you Saturday!"                      => "---Y-"
  "2 please. See you Saturday!"                      => "-Y-?? which_shift"
  "4 please see you Saturday"                        => "---Y-"
  "2 please see you Saturday"                        => "-Y-?? which_shift"
  "see you Saturday and I can do 4"                  => "---Y-"
  "See you Saturday, 4 please"                       => "---Y-"
  "4 please. See you all on the 16th 👍"             => "---Y-"
  "4 please. See you then, Saturday"                 => "---Y-"
  "4 please. See you Saturday and Sunday"            => "---Y-"
  "4 please. See you in the morning"                 => "---Y-"
  "1 please. See you in the morning"                 => "Y???- which_shift"
  "4 please. See you Saturday afternoon"             => "---Y? which_shift"
  "1 please. See you Saturday morning and afternoon" => "Y--?? which_shift"
  "3 please. See you Friday evening"                 => "--Y-- not_offered"
  "2 or 4. See you Saturday"                         => "-E-E-"
  "4 if needed, see you Saturday"                    => "---C-"
  "If needed, I can do 4, see you Saturday"          => "---C-"
  "Mornings please. See you Tuesday"                 => "?YYY- which_shift"
  "Not 1, the rest are fine. See you Saturday"       => "NYYYY"
  "Saturday but not 4. See you Saturday morning"     => "---?Y which_shift"
  "can't do 2 see you Saturday"                      => "-N-?? which_shift"
  "See you Saturday"                                 => "---?? which_shift"
  "See you then, Saturday 😊"                        => "---?? which_shift"
  "Yes, see you Saturday"                            => "---?? which_shift which_shift"
}

// With no shifts after it, it's just a courtesy.
test tue_thu_fri_sat_sat {
  "Saturday, see you then"       => "---YY"
  "Saturday see you there"       => "---YY"
  "See you soon, 4 please"       => "---Y-"
  "see you then 4 works"         => "---Y-"
  "2, sorry see you"             => "-?--- ambiguous"
  "See you all!"                 => "-----"
  "4 please. See you all!"       => "---Y-"
  "4 please. See you on shift 4" => "---Y-"
  "4 please. See you 2"          => "-?-Y- which_shift"
}

// A goodbye that can't be told apart from an answer is an unclear clause.
test tue_thu_fri_sat_sat {
  "4 please. See you Saturday?"                   => "---?? question"
  "4 please. See you Saturday Bob"                => "---?? unknown_words"
  "4 please. See you Saturday if needed"          => "---?? which_shift"
  "4 please. Can't see you Saturday"              => "---?? which_shift"
  "2 please. Maybe see you Saturday"              => "-Y-?? which_shift"
  "4 please. See you Saturday, 2 and 3 please"    => "-???? which_shift"
  "4 please. See you Saturday and Friday is fine" => "--??? which_shift"
  "2 please. See you Thursday, Saturday too"      => "-?-?? ambiguous"
  "See you Thursday, Saturday too, except 4"      => "-?-?? which_shift ambiguous"
  "either 1, 1 see you Tuesday and Friday"        => "?-?-- which_shift ambiguous which_shift"
  "See you Saturday but 5"                        => "---?? which_shift ambiguous"
  "Yes to 2, or see you Saturday"                 => "-?-?? ambiguous which_shift"
  "4 sorry see you Saturday"                      => "---?? ambiguous which_shift"
}

expect clauses_set_aside(long_week(), "2 please. See you Saturday!") == ["See you Saturday"]
expect clauses_set_aside(long_week(), "2. See you Saturday!") == ["See you Saturday"]
expect read_reply(long_week(), "4 please. See you Saturday").decisions[3].phrases == ["4 please"]

fn to_one_saturday(reply: Str) -> Text { outcome([shift_on(16, 9, 12)], reply) }

// A goodbye isn't a yes, even to an offer of one shift.
test to_one_saturday {
  "Yes, see you Saturday" => "Y"
  "ok see you Saturday"   => "Y"
  "See you Saturday"      => "? which_shift"
}

fn to_two_saturdays(reply: Str) -> Text {
  outcome([shift_on(16, 9, 12), shift_on(23, 9, 12)], reply)
}

test to_two_saturdays {
  "2 please. See you Saturday"      => "-Y"
  "2 please. See you Saturday 16th" => "?Y which_shift"
}

const goodbyes: List<Text> = [
  "see you", "See you on", "see you then", "see you all", "see you soon",
]

const goodbye_endings: List<Text> = [
  "",
  "Saturday",
  "Friday morning",
  "the 16th",
  "in the evening",
  "Thursday and Saturday",
  "Thursday, Saturday too",
  "weekdays but Friday",
  "Saturday 👍",
  "Saturday if needed",
  "shift 2",
]

fn expect_within(shifts: [Shift], reply: Str, allowed: [Int]) {
  expect (reply, booked(shifts, reply).filter(number => not allowed.has(number))) == (reply, [])
}

// Two yeses that overlap are a choice. If a longer reply holds up one of them, the other stands.
fn freed(shifts: [Shift], reply: Str, longer: Str) -> List<Int> {
  (before, after) = (outcome(shifts, reply), outcome(shifts, longer))
  indexes = List.filled_by(shifts.size, index => index)
  held_up = indexes.filter(at => before[at] == 'E' and after[at] == '?')
  indexes
    .filter(at => before[at] == 'E' and held_up.any(other => shifts[other].overlaps(shifts[at])))
    .map(at => at + 1)
}

test "a goodbye never adds a booking" (
  slots: Slots,
  picks: List<u8>,
  opening: u8,
  ending: u8,
  joint: u8,
) {
  goodbye = "{pick_from(goodbyes, opening)} {pick_from(goodbye_endings, ending)}"
  for shifts in [week(), offer_of(slots)] {
    for jumble in jumbles(picks.first_items(8)) + ["Hi"] {
      start = "{jumble}{pick_from(joints, joint)}"

      // If it's set aside, a goodbye holds up as much as a question about its shifts.
      allowed = booked(shifts, start + "thanks") + booked(shifts, "{start}{goodbye}?")
      expect_within(shifts, start + goodbye, allowed)

      reply = "{goodbye}. Thanks.\n{jumble}"
      expect_within(shifts, reply, booked(shifts, jumble) + freed(shifts, jumble, reply))
    }
  }
}
