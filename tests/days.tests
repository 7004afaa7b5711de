// Shifts that are named by a day, a date or a part of the day.

import ./helpers/outcomes { expect_only, outcome, thu_fri_thu_sat_sat, with_clauses }
import ./helpers/samples { shift_on, week }

// A day, a date or a part of the day names its shifts.
test thu_fri_thu_sat_sat {
  "Friday"                                  => "-Y---"
  "yes to 1 and 3, not Saturday"            => "Y-YNN"
  "Thurs and Fri work for me"               => "YYY--"
  "Saturday's fine, I'm away on Friday"     => "-N-YY"
  "weekdays yes, weekend no"                => "YYYNN"
  "Can't do Thursday. Friday's good though" => "NYN--"
  "I'd be happy to do Saturday morning"     => "---Y-"
  "the Friday one please"                   => "-Y---"
  "2 on Friday"                             => "-Y---"
  "Sat 16 Jan"                              => "---YY"
  "I can do January 15th"                   => "-Y---"
  "not the 14th"                            => "N-N--"
  "Sat pm, Thursday night"                  => "--Y-Y"
  "Saturday morning and afternoon"          => "---YY"
  "Friday and Saturday morning"             => "-Y-Y-"
  "mornings work, no evenings"              => "YYNY-"
  "Saturday but not 4"                      => "---NY"
  "not mornings, Thursday is fine"          => "NNYN-"
  "yes to 1 and 4, not Saturday"            => "Y--XN"
  "yes Saturday. Can't do Saturday"         => "---XX"
}

// Each of these would book a shift by mistake, if it were read a word at a time.
test thu_fri_thu_sat_sat {
  "I work Saturday"                     => "---?? unknown_words"
  "Saturday - work"                     => "---?? unknown_words"
  "Saturday work"                       => "---?? ambiguous"
  "work Saturday"                       => "---?? ambiguous"
  "Good Friday"                         => "-?--- ambiguous"
  "mornings, Saturday"                  => "??-?? which_shift"
  "Thanks for Saturday"                 => "---?? unknown_words"
  "Sunday"                              => "----- not_offered"
  "Friday evening"                      => "-?--- not_offered"
  "Friday 16th"                         => "-?-?? not_offered"
  "1 on Friday"                         => "??--- not_offered"
  "Saturday 2"                          => "-?-?? which_shift"
  "4 Saturdays"                         => "---?? which_shift"
  "the 2nd"                             => "-?--- which_shift"
  "2 pm"                                => "----Y"
  "2 in the afternoon"                  => "-?--? which_shift"
  "Morning!"                            => "??-?- which_shift"
  "Thursday and Saturday morning"       => "?-??- which_shift"
  "Saturday, mornings"                  => "??-?? which_shift"
  "Saturday is fine. Mornings are good" => "??-?? ambiguous"
  "Saturday is fine, 4 please"          => "---?? which_shift"
  "Saturday, 4"                         => "---?? which_shift"
  "yes to 2, Saturday is my birthday"   => "-?-?? unknown_words"
  "yes to 1, Thursday evening is choir" => "?-?-- unknown_words"
  "yes to 1. Thursday evening?"         => "Y-?-- question"
  "yes to 2, not Saturday this week"    => "-?-?? unknown_words"
}

// The "mornings" may be all of them, and not just Thursday's.
test thu_fri_thu_sat_sat {
  "Can't do Thursday evening or mornings, the rest are fine" => "????Y which_shift"
}

// Here they're both Thursday's.
test thu_fri_thu_sat_sat {
  "Thursday mornings and evenings" => "Y-Y--"
}

test "a no to a part of every day isn't narrowed to the day before it" {
  day = each("Thursday evening", "Thu am", "Saturday afternoon", "the 16th in the morning")
  mornings = each("mornings", "morning shifts", "in the mornings")
  joint = each(" or ", " and ", ", ")
  for answer in ["The rest are fine", "Friday is fine", "Yes to 2"] {
    expect_only([3, 5], week(), "I can't do {day}{joint}{mornings}. {answer}")
  }
}

fn with_two_saturdays(reply: Str) -> Text {
  outcome([shift_on(23, 9, 12), shift_on(16, 9, 12), shift_on(17, 9, 12)], reply)
}

// A day that comes twice has to be plural, or have its date.
test with_two_saturdays {
  "Saturday"          => "??- which_shift"
  "Saturday's fine"   => "??- which_shift"
  "the weekend"       => "??? which_shift"
  "Saturdays"         => "YY-"
  "Saturday the 23rd" => "Y--"
  "Sunday"            => "--Y"
}

fn from_ten_until(hour: Int, reply: Str) -> Text { outcome([shift_on(14, 10, hour)], reply) }

// A shift may run an hour outside its part of the day.
test from_ten_until {
  13, "mornings"             => "Y"
  13, "yes 1, no afternoons" => "? not_offered"
  14, "evenings"             => "- not_offered"
  14, "mornings"             => "? which_shift"
  14, "yes 1, no afternoons" => "? which_shift"
}

// The "am" of "I am" isn't the morning.
test with_clauses {
  "Sorry, I am on holiday"        => ("----- unknown_words", ["I am on holiday"])
  "Yes to 1. I am working Friday" => ("?-?-- unknown_words", ["I am working Friday"])
  "Am I needed on Friday?"        => ("--?-- unknown_words", ["Am I needed on Friday?"])
  "Saturday am"                   => ("---Y-", [])
  "I am free Saturday am"         => ("---Y-", [])
  "Sat am I work"                 => ("---?- unknown_words", ["Sat am I work"])
  "Sat pm or am I think"          => ("---CC", [])
  "Saturday am I can do"          => ("---Y-", [])
}
