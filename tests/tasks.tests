// A task names the shifts that have it.

import /shifts { read_reply }
import /src/offer { Shift }
import ./helpers/outcomes { outcome, tue_thu_fri_sat_sat }
import ./helpers/samples { long_week, shift_on }

// A task names shifts wherever a day can.
test tue_thu_fri_sat_sat {
  "Front desk please"                 => "Y----"
  "Tuesday. Front desk please"        => "Y----"
  "Happy to do packing on Friday"     => "--Y--"
  "I can do the deliveries"           => "---Y-"
  "I can do DRIVING"                  => "---Y-"
  "Front desk and packing"            => "Y-Y--"
  "Deliveries or packing"             => "--EE-"
  "Packing if needed"                 => "--C--"
  "Saturday sorting"                  => "----Y"
  "the sorting shift on the 14th"     => "-Y---"
  "afternoon sorting"                 => "----Y"
  "sorting in the morning, thanks"    => "-Y---"
  "Saturday, Jan 16 sorting"          => "----Y"
  "5 sorting"                         => "----Y"
  "Saturday, but no sorting"          => "-N-YN"
  "Saturday except sorting"           => "---YN"
  "Can't do Saturday, except sorting" => "---NY"
  "Anything but sorting"              => "ENEEN"
  "Both sorting shifts"               => "-Y--Y"
  "Any sorting shift"                 => "-E--E"
  "No sorting, the rest are fine"     => "YNYYN"
  "Yes to 2. No sorting"              => "-X--N"
}

// The name fits no shift, or several.
test tue_thu_fri_sat_sat {
  "Packing on Saturday"               => "--??? not_offered"
  "Yes to 1. Not packing on Saturday" => "?-??? not_offered"
  "2 packing"                         => "-??-- not_offered"
  "I can do sorting"                  => "-?--? which_shift"
  "Yes to 1. Maybe sorting"           => "??--? which_shift"
  "Not sorting unless needed"         => "-?--? which_shift"
  "Nothing but sorting"               => "-?--? which_shift"
  "Packing or sorting"                => "-??-? which_shift"
  "Sorting both"                      => "-?--? which_shift"
}

// Each of these would book a shift by mistake, if it were read a word at a time.
test tue_thu_fri_sat_sat {
  "Desk please"                          => "----- unknown_words"
  "Front\ndesk"                          => "----- unknown_words unknown_words"
  "I can do 2 sorting shifts"            => "-?--? which_shift"
  "2-4 sorting"                          => "-???? not_offered"
  "Packing 3"                            => "--?-- which_shift"
  "Front desk to packing"                => "?-?-- unknown_words"
  "Both sorting shifts. Thursday please" => "-?--? which_shift"
}

test "the confirmation has the task, and not the name that the reply used" {
  expect read_reply(long_week(), "I can do DRIVING").confirmation
    == "Thanks!\nYou're booked for:\n4) Sat 16 Jan 9am-12pm Deliveries"
}

// The shifts are on Thursday, Friday and Saturday morning.
fn with_tasks(tasks: [Str; 3], reply: Str) -> Text {
  outcome([0, 1, 2].map(at => shift_on(14 + at, 9, 12, tasks[at])), reply)
}

fn with_awkward_tasks(reply: Str) -> Text {
  with_tasks(["Route 2", "Sunday lunch prep", "If needed"], reply)
}

test with_awkward_tasks {
  "Route 2 please"             => "Y--"
  "2 please"                   => "-Y-"
  "I can do Sunday lunch prep" => "-Y-"
  "2 if needed"                => "-C-"
  "Route 20"                   => "--- unknown_words"
}

test with_tasks {
  ["Van", "Van loading", "Loading"], "van loading"      => "-Y-"
  ["Van", "Van loading", "Loading"], "van and loading"  => "Y-Y"
  ["Café", "Meet & greet", "Set-up"], "CAFÉ and set–up" => "Y-Y"
  ["Café", "Meet & greet", "Set-up"], "meet&greet"      => "-Y-"
  ["Van", " VAN ", ""], "not van"                       => "NN-"
  ["Make soup", "Help", "Jan"], "I can make soup"       => "Y--"
  ["Make soup", "Help", "Jan"], "I can help on 14 Jan"  => "Y--"
  ["Make soup", "Help", "Jan"], "Help please"           => "-Y-"
  ["Mornings", "All", "Work"], "Mornings"               => "YYY"
  ["Mornings", "All", "Work"], "Thanks, all!"           => "--- unknown_words"
  ["Mornings", "All", "Work"], "Saturday - work"        => "--? unknown_words"
  ["Friday I", "Soup", "Soup"], "Friday I can do"       => "-Y-"
}

test "a blank name is ignored" {
  shifts = [Shift { ..shift_on(14, 9, 12, "Van"), other_names: ["", " ", "\u{A0}"] }]
  expect outcome(shifts, "van") == "Y"
  expect outcome(shifts, "Bob") == "- unknown_words"
}

fn with_a_van_each_saturday(reply: Str) -> Text {
  outcome(
    [shift_on(16, 9, 12, "Van"), shift_on(23, 9, 12, "Van"), shift_on(23, 13, 16, "Soup")],
    reply,
  )
}

test with_a_van_each_saturday {
  "Saturday soup"    => "--Y"
  "Not Saturday van" => "??- which_shift"
  "No van Saturdays" => "NN-"
  "Van on the 23rd"  => "-Y-"
}

test "a yes to the tasks of shifts that overlap is a choice" {
  shifts = [shift_on(16, 9, 12, "Sorting"), shift_on(16, 11, 14, "Packing")]
  expect read_reply(shifts, "Sorting and packing").choices == [[1, 2]]
}

// The task may narrow the other offer.
test tue_thu_fri_sat_sat {
  "Thursday. Packing please"                 => "-??-- ambiguous"
  "Packing please. Thursday"                 => "-??-- ambiguous"
  "Monday. Packing please"                   => "--?-- not_offered ambiguous"
  "Packing please. I can do Monday"          => "--?-- ambiguous not_offered"
  "Packing please. Tuesday if it's mornings" => "N-?-- ambiguous"
  "Saturday, deliveries"                     => "---?? ambiguous"
  "Yes to 1 and packing"                     => "?-?-- ambiguous"
  "Packing please. Saturday if needed"       => "--??? ambiguous"
  "Tuesday, front desk and packing"          => "?-?-- ambiguous"
  "Packing and sorting on Saturday"          => "--?-? ambiguous"
  "Morning packing and front desk"           => "?-?-- ambiguous"
  "Packing please, the rest are fine"        => "????? ambiguous"
  "Not 1. Yes to Thursday. Yes to packing"   => "N??-- ambiguous"
}

// Here it narrows nothing.
test tue_thu_fri_sat_sat {
  "Front desk please. Packing if needed"      => "Y-C--"
  "Packing please. Can't do Thursday"         => "-NY--"
  "Packing please. Can't do Monday"           => "--Y-- not_offered"
  "Packing please. Thursday?"                 => "-?Y-- question"
  "Packing or deliveries, either is fine"     => "--EE-"
  "Saturday morning. Deliveries please"       => "---Y-"
  "Saturday but not 5. Yes to the deliveries" => "---YN"
  "Thursday. Packing on Friday please"        => "-YY--"
  "Thursday. 3 packing"                       => "-YY--"
}

// In a list, a task may go with the other days too.
test tue_thu_fri_sat_sat {
  "Sorting on Thursday and Saturday"           => "-?-?? which_shift"
  "Saturday and Thursday sorting"              => "-?-?? which_shift"
  "No sorting on Thursday or Saturday"         => "-?-?? which_shift"
  "Packing on Friday and Tuesday"              => "?-?-- which_shift"
  "Sorting on Saturday and Thursday"           => "-Y--Y"
  "Sorting on Thursday and Saturday afternoon" => "-?--? which_shift"
  "Saturday afternoon and Thursday sorting"    => "-Y--Y"
  "Sorting on Thursday and packing on Friday"  => "-YY--"
  "1 and Saturday sorting"                     => "Y---Y"
  "Can't do Saturday or packing"               => "--NNN"
  "Can't do Saturday or sorting"               => "-N-NN"
  "Can't do Saturday, sorting"                 => "-?-?? which_shift"
  "No sorting or deliveries on Saturday"       => "-?-?? which_shift"
  "No front desk or Saturday sorting"          => "N---N"
}

// A task is read as a day is in a goodbye, a question or a count.
test tue_thu_fri_sat_sat {
  "5 please. See you on the sorting shift"            => "----Y"
  "4 please. See you on Saturday sorting"             => "---Y? which_shift"
  "4 please. See you on Saturday packing"             => "---?- not_offered"
  "See you on front desk"                             => "?---- which_shift"
  "3 please. See you Friday, front desk too"          => "?-?-- ambiguous"
  "Yes to 1. Packing?"                                => "Y-?-- question"
  "Yes to 1. Sorting?"                                => "Y?--? question"
  "Yes to 4. Saturday sorting?"                       => "---Y? question"
  "Yes to 1. Packing on Saturday?"                    => "?-??? question"
  "I can do 2. Yes to packing on Friday, Sat sorting" => "-??-? which_shift"
  "I can do 2. Yes to packing on Friday"              => "-YY--"
  "Sat. sorting doesn't work"                         => "----N"
  "Front desk n packing"                              => "?-?-- unknown_words"
}
