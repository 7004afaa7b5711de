// Which commas are inside a list, and how much of a list an answer at one end covers.

import /src/offer { Shift }
import /src/vocabulary { phrases }
import ./helpers/outcomes {
  expect_only, expect_undecided, outcome, reading_of, thu_fri_thu_sat_sat, verdict,
}
import ./helpers/phrasing { list_items, pick_from }
import ./helpers/samples { Slots, long_week, offer_of, week }

// A list that ends with "and", "or" or "nor" is one list, whatever stands around it.
test verdict {
  "Hi Sarah - Tuesday, Thursday and Friday are no good" => "NNN--"
  "Hi Sarah 1, 2 and 3 don't work for me"               => "NNN--"
  "Either Tuesday, Thursday or Friday works for me"     => "EEE-- [1, 2, 3]"
  "One of Tuesday, Thursday or Friday is fine"          => "EEE-- [1, 2, 3]"
  "I can do 1, 2 or 3 👍"                               => "EEE-- [1, 2, 3]"
  "Any day except Tuesday, Thursday or Friday is fine"  => "NNNEE [4, 5]"
  "Hopefully Tuesday, Thursday and Friday will work"    => "CCC--"
  "I'm away Thursday, Friday and Saturday 👍"           => "held"
  "I can't do Tuesday, Thursday or Friday 👍"           => "held"
  "Neither Tuesday, Thursday nor Friday works for me"   => "held"
  "Only 1, 2 and 3 don't work"                          => "held"
  "1, 2 and 3 don't work"                               => "NNN--"
  "Hi Sarah - 2, Tuesday and Friday are no good"        => "NNN--"
}

test "a list keeps to its own clause in a reply that has a greeting and a signature" {
  list = "Hi Sarah - Tuesday, Thursday and Friday are no good"
  expect verdict("{list}, but Saturday morning is fine. Thanks, Dave x") == "NNNY-"
}

// A count or a second name is still held.
test verdict {
  "I can do 2, Tuesday and Friday"       => "held"
  "I can do 2, Thursday and Friday work" => "held"
  "I can do 2, 3 or 5 👍"                => "held"
  "Friday, Jan 16 and Tuesday"           => "held"
}

// A plain yes at one end and a plain no at the other make two lists.
test verdict {
  "Can't do Tuesday, Thursday and Friday are fine"         => "NYY--"
  "Sorry I can’t do any Saturday shift, 1 and 2 both work" => "YY-NN"
  "Yes to 1, 2 and 3 don't work"                           => "YNN--"
  "Yes please Tuesday, Thursday and Friday no"             => "YNN--"
  "I can do 1 and 2, 3 doesn't work"                       => "YYN--"
}

// So do a line break, a bracket, an "either" and a comma before the only "and".
test verdict {
  "Can't do Tuesday\nThursday and Friday ✅"             => "NYY--"
  "Hi Sarah - Tuesday (Thursday and Friday are no good)" => "YNN--"
  "Put me down for 1, either Thursday or Friday"         => "YEE-- [2, 3]"
  "Can't do Friday, either Tuesday or Thursday 👍"       => "EEN-- [1, 2]"
  "Maybe Tuesday, and Friday is fine"                    => "C-Y--"
  "I can do 1 or 2, and 3 works"                         => "EEY-- [1, 2]"
}

// But a no may cover both sides of those last two.
test verdict {
  "Hi Sarah - Tuesday, and Friday are no good"              => "N-N--"
  "Hi Sarah - Tuesday, either 4 or 5 and Friday won't work" => "held"
  "Neither Tuesday, nor Friday works"                       => "held"
}

// The no may be for the days that are excepted, or for all the others.
test verdict {
  "Any day except Tuesday, Thursday and Friday are no good" => "held"
  "Nothing but Tuesday, Thursday and Friday are no good"    => "held"
}

// A no at the end may be for just the last of the list.
test verdict {
  "1 and 2, 3 doesn't work"                              => "held"
  "Hi Sarah - 1 and 2, 3 doesn't work"                   => "held"
  "Tuesday or Thursday, Friday and Saturday are no good" => "held"
  "Yes to 5. 1 and 2, 3 no 4 yes"                        => "held"
  "Hi Sarah - Tuesday, Thursday are no good"             => "held"
}

// None of these leaves a doubt about what the no covers.
test verdict {
  "1, 2, and 3 don't work"                  => "NNN--"
  "Hi Sarah - 1, 2, 3 don't work"           => "NNN--"
  "Not 1 and 2, 3"                          => "NNN--"
  "1 and 2, not 3"                          => "YYN--"
  "1 and 2, the rest are no good"           => "YYNNN"
  "1 and 2. See you Tuesday and Thursday, Friday is no good" => "YYN--"
  "Only Tuesday, Thursday is no good"       => "YN---"
  "Thursday and Friday, Jan 15 are no good" => "-NN--"
}

// With no "or", the comma may be inside the choice or after it.
test "a list of two after a one of is held" {
  choice = each("One of", "Any of", "Either", "Hi Sarah - just one of", "Not 5 - one of")
  list = each("Tuesday, Thursday", "shift 1, shift 2", "Friday, Sat am")
  expect verdict("{choice} {list} {each("is fine", "👍")}") == "held"
}

expect verdict("One of the Saturday shifts, Friday works too") == "--YEE [4, 5]"
expect verdict("Can't do either Tuesday, Thursday is fine") == "NY---"

// The answer at one end of a list may cover all of it.
test thu_fri_thu_sat_sat {
  "Yes to 1. 2 and the rest are no good"                 => "??--- ambiguous"
  "Friday and both Saturday shifts maybe"                => "-?-?? ambiguous"
  "Thursday, Friday, and both Saturday shifts if needed" => "????? ambiguous"
  "Maybe Friday and either 4 or 5"                       => "-?-?? ambiguous"
}

// Here it does, whatever dots and brackets the list has.
test thu_fri_thu_sat_sat {
  "Hi, 1) and Friday don't work"             => "NN---"
  "Thurs. and Friday don't work"             => "NNN--"
  "I can do Fri. and Saturday if needed"     => "-C-CC"
  "Friday and both Saturday shifts are fine" => "-Y-YY"
  "2, the rest are no good"                  => "NYNNN"
  "Yes to Fri.\nSaturday is no good"         => "-Y-NN"
}

// A courtesy inside a list is at odds with the answer at its end.
test thu_fri_thu_sat_sat {
  "Friday please Saturday doesn't work" => "-?-?? ambiguous"
  "Friday :( and Saturday is fine"      => "-?-?? ambiguous"
}

// Here the courtesy agrees with the answer.
test thu_fri_thu_sat_sat {
  "Friday please and Saturday is fine" => "-Y-YY"
  "Can't do Friday sorry or Saturday"  => "-N-NN"
}

test "a no, a maybe or a condition at either end of a list covers all of it" {
  frame = each(
    "LIST won't work",
    "LIST maybe",
    "LIST if needed",
    "LIST would be tricky",
    "I can't do LIST",
    "I might do LIST",
  )

  for first in list_items {
    for last in list_items {
      // A full stop before the answer may end the sentence, whatever it comes after.
      ending = last.trim_suffix(".")
      for list in ["{first} and {ending}", "{first} or {ending}", "2, {first} & {ending}"] {
        expect_only([], week(), frame.replace("LIST", list))
      }
    }
  }
}

type ListPicks = List<u8> where 3 <= it.size <= 5

// Pairs of words for the two ends of a list. A no that faces a yes is left to the next test.
const list_frames: List<Text> = [
  "LIST won't work",
  "Hi - LIST won't work",
  "Thanks LIST ❌",
  "Sorry LIST are no good",
  "Only LIST won't work",
  "👍 LIST won't work",
  "Not LIST I can do 5",
  "Not LIST yes to 5",
  "Not LIST no",
  "Any day except LIST is fine",
  "Either LIST works",
  "One of LIST is fine",
  "I can do LIST 👍",
  "I can do LIST not 5",
  "I can do LIST maybe",
  "Yes to 5, either LIST works",
  "Hopefully LIST will work",
  "Maybe LIST won't work",
  "See you LIST 👍",
]

test "a list is read as it is with its last word in place of each comma" (
  slots: Slots,
  picks: ListPicks,
  wording: u8,
) {
  // None of these can be a count, or a second name for the one before it.
  names: List<Text> = [
    "5", "(5)", "shift 2", "#3", "Tuesday", "Thurs.", "Friday", "3 (packing)", "Sat am", "packing",
    "Saturday 1pm", "5pm",
  ]

  groups: List<Text> = ["both Saturday shifts", "all Thursday shifts", "any Saturday shift"]
  items = List.filled_by(picks.size, at => {
    pool = if at == 0 { names } else { names.filter(name => name != "(5)") + groups }
    pick_from(pool, picks[at])
  })

  word = pick_from(["and", "or", "nor", "&"], wording)
  ending = "{pick_from(["", ","], wording / 4)} {word} {items[items.size - 1]}"
  with_commas = items[..items.size - 1].join(", ") + ending.trim_suffix(".")
  with_words = items.join(" {word} ").trim_suffix(".")
  for shifts in [long_week(), offer_of(slots)] {
    for frame in list_frames {
      reply = frame.replace("LIST", with_commas)
      expect (reply, decided(shifts, reply))
        == (reply, decided(shifts, frame.replace("LIST", with_words)))
    }
  }
}

// The shifts that are accepted, the lists to pick from, and whether a clause is set aside.
fn decided(shifts: [Shift], reply: Str) -> (List<Bool>, List<List<Int>>, Bool) {
  reading = reading_of(shifts, reply)
  accepted = reading.decisions.map(it => it.status is :accepted)
  (accepted, reading.choices, not reading.set_aside.is_empty())
}

test "a refused list books nothing, whatever stands at its other end" {
  frame = each(
    "Hi - LIST won't work",
    "Only LIST won't work",
    "Neither LIST works",
    "None of LIST work",
    "I can't do LIST 👍",
    "Nothing but LIST won't work",
  )

  // After a list that has an answer of its own, an "either" begins a new one.
  has_a_lead = not frame.starts_with("Hi") and not frame.starts_with("Only")
  items = list_items.filter(item => not (has_a_lead and item.starts_with("either")))
  for first in items {
    for last in items {
      for word in [" and", " or", ", and"] {
        expect_only([], week(), frame.replace("LIST", "2, {first}{word} {last.trim_suffix(".")}"))
      }
    }
  }
}

test "a last no that may be for only part of its list decides nothing" (
  slots: Slots,
  picks: [u8; 4],
) {
  names: List<Text> = ["1", "shift 2", "#5", "Thursday", "Fri.", "Sat am", "Sunday", "Friday (2)"]
  [a, b, c, d] = picks.map(pick => pick_from(names, pick)) else panic("there are four picks")
  for no in ["won't work", "are no good", "❌"] {
    for opening in ["", "Hi - ", "Thanks ", "Only ", "Either "] {
      for word in ["and", "or", "&"] {
        for ending in ["{c}", "and {c}", "{c}, {d}", "{c} {word} {d}"] {
          list = "{a} {word} {b}, {ending.trim_suffix(".")}"
          expect_undecided(offer_of(slots), "{opening}{list} {no}")
        }
      }
    }

    for greeting in ["Hi - ", "Thanks ", "Good morning: "] {
      expect_undecided(offer_of(slots), "{greeting}{a}, {b.trim_suffix(".")} {no}")
    }
  }
}

test "a shift is neither declined for a hedge on the others, nor after a please or a thanks" {
  for phrase, words in phrases {
    replies: List<Text> = match words {
      [:answer(:maybe, :either)] => ["{phrase} anything except Friday", "{phrase} all but 2"]
      [:courtesy] => ["Friday {phrase} Saturday won't work", "2 {phrase} and 4 no"]
      else => continue
    }

    for reply in replies {
      expect (reply, outcome(week(), reply)[1] == 'N') == (reply, false)
    }
  }
}
