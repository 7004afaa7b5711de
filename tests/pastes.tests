// A whole line of the offer is read as "shift 4" would be.

import /shifts { read_reply, write_offer }
import /src/offer { Shift }
import ./helpers/outcomes { clauses_set_aside, outcome }
import ./helpers/phrasing { jumbles, pick_from }
import ./helpers/samples { long_week, sarah_and_dave, shift_on }

// Puts the offer's fourth line in place of "<4>", and so on.
fn with_lines(shifts: [Shift], reply: Str) -> Text {
  lines = (write_offer(shifts) catch _ { panic("the offer is valid") }).lines().map(it => "{it}")

  var text = "{reply}"
  for number in 1..=shifts.size { text = text.replace("<{number}>", lines[number]) }
  text
}

fn pasted(reply: Str) -> Text { outcome(long_week(), with_lines(long_week(), reply)) }

test pasted {
  "<2>\n<4>"                           => "-Y-Y-"
  "Hi! I can do:\r\n<2>\r\n<4> please" => "-Y-Y-"
  "<2> please\n<4>, please"            => "-Y-Y-"
  "<2>\n<4>\nif needed"                => "-C-C-"
  "<2> or <4>"                         => "-E-E-"
  "Yes to <2> and <4>"                 => "-Y-Y-"
  "Can't do <2>, the rest are fine"    => "YNYYY"
  "2. THU 14 JAN  9am – 12pm sorting"  => "-Y---"
  "3) Sat 16 Jan 9am-12pm Deliveries"  => "--??- not_offered"
}

// An answer covers only its own line.
test pasted {
  "<1> no\n<3> yes"                         => "N-Y--"
  "❌ <1>\n✅ <3>"                          => "N-Y--"
  "<1> - no\n<3>: yes"                      => "N-Y--"
  "<1>, sorry, no\n<3>. Yes"                => "N-Y--"
  "<1> no\nYes, <3>"                        => "N-Y--"
  "<1> no <3> yes"                          => "N-Y--"
  "<1> yes\n<3> (if needed)"                => "Y-C--"
  "<1> yes\nIf needed, <3>\n<5> yes"        => "Y-C-Y"
  "2\n<3> no"                               => "-?N-- ambiguous"
  "Yes to 2\n<3> no"                        => "-YN--"
  "Not <1>\n3"                              => "N-?-- ambiguous"
  "If needed I can do 2\n<3> yes"           => "-CC--"
  "<1> no\n<2> y\n<3> n\n<4> maybe\n<5> 👍" => "NYNCY"
}

// A line with no answer may not be wanted.
test pasted {
  "<1>\n<3> yes"            => "?-?-- ambiguous"
  "<1>\n<3> no"             => "?-N-- ambiguous"
  "Yes <1>\n<3>"            => "?-?-- ambiguous"
  "<1>\nYes! <3>"           => "?-?-- ambiguous"
  "<1>\n<3> if needed"      => "?-?-- ambiguous"
  "<1> yes\n<3>?"           => "?-?-- question"
  "<1> yes\n<3>. Not 5"     => "?-?-N ambiguous"
  "<1> <3> yes"             => "?-?-- ambiguous"
  "<1>\n<2> please\n<3>"    => "???-- ambiguous ambiguous"
  "<1>\n<2>\n<3>\n<4>\n<5>" => "????? ambiguous"
}

// An x beside one of several lines may be a tick or a cross, and not a kiss.
test pasted {
  "<4> x"       => "---Y-"
  "<2>\n<4>\nx" => "-Y-Y-"
  "<2>\n<4> x"  => "-?-?- unknown_words"
}

expect pasted("1. Tue 12 Jan 5pm-8pm Front desk\n✅ 3. Fri 15 Jan 9am-12pm Packing")
  == "?-?-- ambiguous"

test "the coordinator gets an unticked line as it was written" {
  reading = read_reply(long_week(), with_lines(long_week(), "<1>\n<3> yes"))
  expect reading.set_aside.map(it => it.phrase) == ["1) Tue 12 Jan 5pm-8pm Front desk"]
}

test "a yes before a pasted line or a please after it ticks it, though it wouldn't a typed one" {
  reply = with_lines(long_week(), each("Yes to <1>\n<3>", "<1> please\n<3>"))
  expect outcome(long_week(), reply, sarah_and_dave) == "?-?-- ambiguous"
  expect clauses_set_aside(long_week(), reply, sarah_and_dave) == ["3) Fri 15 Jan 9am-12pm Packing"]
}

const awkward_tasks: List<Text> = [
  "If needed",
  "Route 2",
  "No",
  "",
  "Van (or 1), not Friday?",
  "Yes! 1) Thu",
  "Crème brûlée 🎂",
]

test "a line is read as its number would be, whatever its task says" {
  task = each(awkward_tasks)
  shifts = [shift_on(14, 9, 12, "Route 2"), shift_on(15, 9, 12), shift_on(16, 9, 12, task)]
  expect outcome(shifts, with_lines(shifts, "<3>")) == "--Y"

  frame = each("_ please", "Not _", "_ if needed", "1 or _", "_?", "All but _", "See you _", "_ +1")
  expect outcome(shifts, with_lines(shifts, frame.replace("_", "<3>")))
    == outcome(shifts, frame.replace("_", "shift 3"))
}

type Tick = blank | yes | no | maybe

test "a ticked list books just the lines that were ticked yes" (
  ticks: [Tick?; 5],
  style: u8,
  picks: List<u8>,
) {
  frames = ["LINE TICK", "LINE - TICK", "LINE, TICK", "LINE (TICK)", "TICK LINE", "TICK: LINE"]
  frame = pick_from(frames, style)

  var lines = List<Text>(), marks = ""
  for index, tick in ticks {
    line = "<{index + 1}>"
    if tick is some(answer) {
      lines.push(
        if answer is :blank {
          line
        } else {
          frame.replace("LINE", line).replace("TICK", answer.name)
        }
      )
    }

    marks.add(match tick {
      none => "-"
      some(:yes | :blank) => "Y"
      some(:no) => "N"
      some(:maybe) => "C"
    })
  }

  reply = lines.join("\n")
  has_an_answer = ticks.any(tick => tick is some(:yes | :no | :maybe))
  if ticks.has(:blank) and (has_an_answer or lines.size == 5) {
    expect (reply, pasted(reply)[..5]) == (reply, marks.replace("Y", "?").replace("C", "?"))
    for jumble in jumbles(picks.first_items(6)) {
      result = pasted("{reply}\n{jumble}")
      expect (reply, jumble, result.has('Y') or result.has('E')) == (reply, jumble, false)
    }
  } else {
    expect (reply, pasted(reply)) == (reply, marks)
  }
}
