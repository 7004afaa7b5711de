// A whole line of the offer is read as "shift 4" would be.

import ./helpers/outcomes { outcome, pasted }
import ./helpers/samples { shift_on, with_lines }

test pasted {
  "<2>\n<4>"                           => "-Y-Y-"
  "Hi! I can do:\r\n<2>\r\n<4> please" => "-Y-Y-"
  "<2> please\n<4>, please"            => "-Y-Y-"
  "<2>\n<4>\nif needed"                => "-C-C-"
  "<2> or <4>"                         => "-E-E-"
  "Yes to <2> and <4>"                 => "-Y-Y-"
  "Can't do <2>, the rest are fine"    => "YNYYY"
  "2. THU 14 JAN  9am – 12pm sorting"  => "-Y---"
  "3) Sat 16 Jan 9am-12pm Deliveries"  => "--??- not_offered"
}

// An answer covers only its own line.
test pasted {
  "<1> no\n<3> yes"                         => "N-Y--"
  "❌ <1>\n✅ <3>"                          => "N-Y--"
  "<1> - no\n<3>: yes"                      => "N-Y--"
  "<1>, sorry, no\n<3>. Yes"                => "N-Y--"
  "<1> no\nYes, <3>"                        => "N-Y--"
  "<1> no <3> yes"                          => "N-Y--"
  "<1> yes\n<3> (if needed)"                => "Y-C--"
  "<1> yes\nIf needed, <3>\n<5> yes"        => "Y-C-Y"
  "2\n<3> no"                               => "-?N-- ambiguous"
  "Yes to 2\n<3> no"                        => "-YN--"
  "Not <1>\n3"                              => "N-?-- ambiguous"
  "If needed I can do 2\n<3> yes"           => "-CC--"
  "<1> no\n<2> y\n<3> n\n<4> maybe\n<5> 👍" => "NYNCY"
}

const awkward_tasks: List<Text> = [
  "If needed",
  "Route 2",
  "No",
  "",
  "Van (or 1), not Friday?",
  "Yes! 1) Thu",
  "Crème brûlée 🎂",
]

test "a line is read as its number would be, whatever its task says" {
  task = each(awkward_tasks)
  shifts = [shift_on(14, 9, 12, "Route 2"), shift_on(15, 9, 12), shift_on(16, 9, 12, task)]
  expect outcome(shifts, with_lines(shifts, "<3>")) == "--Y"

  frame = each("_ please", "Not _", "_ if needed", "1 or _", "_?", "All but _", "See you _", "_ +1")
  expect outcome(shifts, with_lines(shifts, frame.replace("_", "<3>")))
    == outcome(shifts, frame.replace("_", "shift 3"))
}
