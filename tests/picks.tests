// Someone who offers a group and then picks from it means the same, however they name the pick.

import ./helpers/outcomes { outcome, tue_thu_fri_sat_sat }
import ./helpers/samples { long_week, week }

// A group is in doubt if the reply also picks just some of it.
test tue_thu_fri_sat_sat {
  "I'm free Saturday. Put me down for Saturday morning" => "---?? which_shift"
  "I'm free weekdays. Put me down for Thursday"         => "???-- which_shift"
  "I'm free Saturday, Saturday morning"                 => "---?? which_shift"
  "I'm free weekdays. Thursday and Saturday please"     => "???YY which_shift"
  "Saturday is fine. Sat am please. Sat pm too"         => "---YY"
  "Saturday is fine. 4 please. Sat pm too"              => "---YY"
  "Saturday is fine, but not 5. Yes to Sat am"          => "---YN"
  "Thursday is fine. Saturday morning please"           => "-Y-Y-"
  "Thursday and Friday. Yes to Friday and Thursday"     => "-YY--"
  "I'm free Saturday. Saturday morning. See you Sat"    => "---?? which_shift"
}

test "a pick that reaches outside its group still narrows it" {
  reply = "I'm free weekdays in the morning. Put me down for Thursday"
  expect outcome(week(), reply) == "???-- which_shift which_shift"
}

// Ways to name shifts of the long week, and the numbers that they stand for.
table Group          | text: Str                       | numbers: Str {
  tuesday            | "Tuesday"                       | "1"
  thursday           | "Thursday"                      | "2"
  fifteenth          | "the 15th"                      | "3"
  saturday_morning   | "Saturday morning"              | "4"
  saturday_afternoon | "16 Jan pm"                     | "5"
  saturday           | "Saturday"                      | "4 and 5"
  weekend            | "the weekend"                   | "4 and 5"
  weekdays           | "weekdays"                      | "1, 2 and 3"
  weekday_mornings   | "weekdays in the morning"       | "2 and 3"
  two_days           | "Thursday and Friday"           | "2 and 3"
  three_days         | "Thursday, Friday and Saturday" | "2, 3, 4 and 5"
}

fn Group.has(self, number: Int) -> Bool { @numbers.contains("{number}") }

test "a pick from a group is read as its numbers are, and books none that it leaves out" {
  group = each(Group.all)
  pick = each(Group.all)
  frame = each(
    "I'm free GROUP. Put me down for PICK",
    "PICK please. GROUP would be fine",
    "Yes to GROUP, but PICK if needed",
  ).replace("GROUP", group.text)

  all = [1, 2, 3, 4, 5]
  if all.any(it => pick.has(it) and not group.has(it)) { return }

  reply = frame.replace("PICK", pick.text)
  marks = outcome(long_week(), reply)
  expect (reply, marks) == (reply, outcome(long_week(), frame.replace("PICK", pick.numbers)))
  expect (reply, all.filter(it => marks[it - 1] == 'Y' and not pick.has(it))) == (reply, [])
}
