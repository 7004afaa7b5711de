// A blank line in a typed or pasted list isn't a yes if another line was ticked.

import /shifts { read_reply }
import ./helpers/outcomes { clauses_set_aside, outcome, pasted, verdict }
import ./helpers/phrasing { jumbles, pick_from }
import ./helpers/samples { long_week, sarah_and_dave, with_lines }

// A typed line is blank, and another has a tick.
test verdict {
  "Tue\nThu ✅\nFri\nSat"                          => "held"
  "Tue\n✅ Thu\nFri"                               => "held"
  "1)\n2) yes\n3)\n4)\n5)"                         => "held"
  "1) Tue 12 Jan\n2) Thu 14 Jan ✅\n3) Fri 15 Jan" => "held"
  "Tue\nThu\nFri ❌"                               => "held"
  "Hi Sarah, Tue\nThu works"                       => "held"
  "Tue ✅\nThu please\nFri ✅"                     => "held"
  "Tue ✅\nFri. See you"                           => "held"
  "Tue.\nThu if needed"                            => "held"
  "1) Tue 12 Jan 5pm-8pm Front desk\nThu ✅"       => "held"
}

// No line is blank, or none has an answer after its shifts.
test verdict {
  "Thursday\nFriday"                    => "-YY--"
  "Tue\nThu\nFri\nSat"                  => "YYYYY"
  "Yes to Tue\nFri"                     => "Y-Y--"
  "Tue please\nFri"                     => "Y-Y--"
  "Thursday\nFriday please"             => "-YY--"
  "I can do:\nThursday\nFriday"         => "-YY--"
  "Thursday\nFriday\n👍"                => "-YY--"
  "Thu ✅\nFri ✅"                      => "-YY--"
  "Thursday works\nFriday too"          => "-YY--"
  "Thursday\nSee you Thursday 👍"       => "-Y---"
  "Thu ✅\nSee you Thursday"            => "-Y---"
  "1\n2\nNot 3"                         => "YYN--"
  "1\nYes to 2, not 3"                  => "YYN--"
  "1\n2\nThe rest are no good"          => "YYNNN"
  "Thursday\nI can do Friday if needed" => "-YC--"
}

test "the coordinator gets a blank line, and a cross on another still stands" {
  reply = "Tue ✅\nThu ❌\nFri"
  expect outcome(long_week(), reply, sarah_and_dave) == "?N?-- ambiguous"
  expect clauses_set_aside(long_week(), reply, sarah_and_dave) == ["Fri"]
}

type Tick = blank | yes | no | maybe

table ticked(tick: Tick) -> [Str; 6] {
  :blank => ["_", "_.", "- _", "_ -", "_ thanks", "_,"]
  :yes   => ["_ ✅", "✅ _", "_ - yes", "_: y", "_ (👍)", "_ works"]
  :no    => ["_ ❌", "❌ _", "_ - no", "_, sorry, can't", "👎 _", "_ is no good"]
  :maybe => ["_ maybe", "_ if needed", "_ - not sure", "_ (maybe)", "_ I think", "_ might work"]
}

// Ways to type each shift of the long week.
const typed_lines: List<List<Text>> = [
  ["1)", "Tue", "1) Tue 12 Jan", "Tue 12 Jan 5pm-8pm Front desk"],
  ["2)", "Thu", "2) Thu 14 Jan", "Thu 14 Jan 9am-12pm Sorting"],
  ["3)", "Fri", "3) Fri 15 Jan", "Fri 15 Jan 9am-12pm Packing"],
  ["4)", "Sat am", "4) Sat 16 Jan", "Sat 16 Jan 9am-12pm Deliveries"],
  ["5)", "Sat pm", "5) Sat 16 Jan", "Sat 16 Jan 1pm-4pm Sorting"],
]

test "a typed list with a blank line and a ticked one is held" (
  ticks: [Tick?; 5],
  styles: [u8; 5],
  form: u8,
) {
  var lines = List<Text>()
  for at, drawn in ticks {
    tick = drawn else continue
    lines.push(pick_from(ticked(tick), styles[at]).replace("_", pick_from(typed_lines[at], form)))
  }

  if not ticks.has(:blank) or not ticks.any(tick => tick is some(:yes | :no | :maybe)) { return }
  for frame in ["_", "Hi Sarah\n_\nThanks, Dave x", "I can do:\n_"] {
    reply = frame.replace("_", lines.join("\n"))
    expect (reply, verdict(reply)) == (reply, "held")
  }
}

// A pasted line with no answer may not be wanted.
test pasted {
  "<1>\n<3> yes"            => "?-?-- ambiguous"
  "<1>\n<3> no"             => "?-N-- ambiguous"
  "Yes <1>\n<3>"            => "?-?-- ambiguous"
  "<1>\nYes! <3>"           => "?-?-- ambiguous"
  "<1>\n<3> if needed"      => "?-?-- ambiguous"
  "<1> yes\n<3>?"           => "?-?-- question"
  "<1> yes\n<3>. Not 5"     => "?-?-N ambiguous"
  "<1> <3> yes"             => "?-?-- ambiguous"
  "<1>\n<2> please\n<3>"    => "???-- ambiguous ambiguous"
  "<1>\n<2>\n<3>\n<4>\n<5>" => "????? ambiguous"
}

expect pasted("1. Tue 12 Jan 5pm-8pm Front desk\n✅ 3. Fri 15 Jan 9am-12pm Packing")
  == "?-?-- ambiguous"

test "the coordinator gets an unticked line as it was written" {
  reading = read_reply(long_week(), with_lines(long_week(), "<1>\n<3> yes"))
  expect reading.set_aside.map(it => it.phrase) == ["1) Tue 12 Jan 5pm-8pm Front desk"]
}

test "a yes before a pasted line or a please after it ticks it, though it wouldn't a typed one" {
  reply = with_lines(long_week(), each("Yes to <1>\n<3>", "<1> please\n<3>"))
  expect outcome(long_week(), reply, sarah_and_dave) == "?-?-- ambiguous"
  expect clauses_set_aside(long_week(), reply, sarah_and_dave) == ["3) Fri 15 Jan 9am-12pm Packing"]
}

test "a ticked list books just the lines that were ticked yes" (
  ticks: [Tick?; 5],
  style: u8,
  picks: List<u8>,
) {
  frames = ["LINE TICK", "LINE - TICK", "LINE, TICK", "LINE (TICK)", "TICK LINE", "TICK: LINE"]
  frame = pick_from(frames, style)

  var lines = List<Text>(), marks = ""
  for index, tick in ticks {
    line = "<{index + 1}>"
    if tick is some(answer) {
      lines.push(
        if answer is :blank {
          line
        } else {
          frame.replace("LINE", line).replace("TICK", answer.name)
        }
      )
    }

    marks.add(match tick {
      none => "-"
      some(:yes | :blank) => "Y"
      some(:no) => "N"
      some(:maybe) => "C"
    })
  }

  reply = lines.join("\n")
  has_an_answer = ticks.any(tick => tick is some(:yes | :no | :maybe))
  if ticks.has(:blank) and (has_an_answer or lines.size == 5) {
    expect (reply, pasted(reply)[..5]) == (reply, marks.replace("Y", "?").replace("C", "?"))
    for jumble in jumbles(picks.first_items(6)) {
      result = pasted("{reply}\n{jumble}")
      expect (reply, jumble, result.has('Y') or result.has('E')) == (reply, jumble, false)
    }
  } else {
    expect (reply, pasted(reply)) == (reply, marks)
  }
}
