// Checks the rules on jumbles of known words.

import /shifts { read_reply }
import ./jumbles { jumbles }
import ./samples { clauses_set_aside, long_week, outcome, week }

type Number = Int where 1 <= it <= 5

fn is_booked(reply: Str, number: Int) -> Bool { outcome(week(), reply)[number - 1] == 'Y' }

test "a no, a condition or an either-or is never overridden" (picks: List<u8>, number: Number) {
  for jumble in jumbles(picks) {
    for objection in [
      "Not {number}",
      "{number} if needed",
      "Yes to {number} or 3",
      "Just kidding",
    ] {
      for reply in ["{jumble}. {objection}", "{objection}. {jumble}"] {
        expect (reply, is_booked(reply, number)) == (reply, false)
      }
    }
  }
}

test "an unknown word always reaches the coordinator" (before: List<u8>, after: List<u8>) {
  reply = "{jumbles(before).last() else ""} zzz {jumbles(after).get(4) else ""}"
  expect read_reply(week(), reply).set_aside.any(unclear => unclear.phrase.contains("zzz"))
}

test "the confirmation books just the shifts that were accepted" (picks: List<u8>) {
  for reply in jumbles(picks) {
    var listed = List<Int>(), is_under_heading = false
    for line in read_reply(week(), reply).confirmation.lines() {
      if line.cut(')').0.to_int() is some(number) {
        if is_under_heading { listed.push(number) }
      } else {
        is_under_heading = line == "You're booked for:"
      }
    }

    expect (reply, listed) == (reply, [1, 2, 3, 4, 5].filter(number => is_booked(reply, number)))
  }
}

test "a shift is in one of the choices exactly when its status is a choice" (picks: List<u8>) {
  for reply in jumbles(picks) {
    reading = read_reply(week(), reply)
    for index, decision in reading.decisions {
      is_listed = reading.choices.any(choice => choice.has(index + 1))
      expect (reply, is_listed) == (reply, decision.status is :choice)
    }
  }
}

test "any text at all is read, and quoted as it was written" (reply: Text) {
  reading = read_reply(week(), reply)
  expect reading.set_aside.all(unclear => reply.contains(unclear.phrase))
}

const goodbyes: List<Text> = [
  "see you", "See you on", "see you then", "see you all", "see you soon",
]

const goodbye_endings: List<Text> = [
  "",
  "Saturday",
  "Friday morning",
  "the 16th",
  "in the evening",
  "Thursday and Saturday",
  "Thursday, Saturday too",
  "weekdays but Friday",
  "Saturday 👍",
  "Saturday if needed",
  "shift 2",
]

const joints: List<Text> = [". ", ", ", " ", " and ", " but ", "\n"]

fn pick_from(choices: [Text], pick: u8) -> Text { choices[Int(pick) % choices.size] }

fn booked(reply: Str) -> Set<Int> {
  marks = outcome(week(), reply)
  Set.of([1, 2, 3, 4, 5].filter(number => marks[number - 1] == 'Y'))
}

fn expect_within(reply: Str, allowed: Set<Int>) {
  expect (reply, booked(reply).difference(allowed).keys()) == (reply, [])
}

test "a goodbye never adds a booking" (picks: List<u8>, opening: u8, ending: u8, joint: u8) {
  goodbye = "{pick_from(goodbyes, opening)} {pick_from(goodbye_endings, ending)}"
  for jumble in jumbles(picks.first_items(8)) + ["Hi"] {
    start = "{jumble}{pick_from(joints, joint)}"

    // If it's set aside, a goodbye holds up as much as any other unclear clause about its shifts.
    expect_within(start + goodbye, booked(start + "thanks").union(booked("{start}{goodbye} zzz")))
    expect_within("{goodbye}. Thanks.\n{jumble}", booked(jumble))
  }
}

// Whatever else the reply says, nothing is booked, and the coordinator gets these words.
fn expect_held_up(reply: Str, words: Str) {
  is_set_aside = clauses_set_aside(long_week(), reply).any(clause => clause.contains(words))
  expect (reply, outcome(long_week(), reply).contains("Y"), is_set_aside) == (reply, false, true)
}

const hours_wordings: List<Text> = [
  "I can do _ on Saturday",
  "Friday is fine. Not _",
  "_ please. See you on the 16th",
  "_ works. No mornings",
  "Yes to _. 5 if it's the afternoon",
  "Saturday if I can do _",
  "Tuesday _?",
  "See you Saturday, _",
]

type Hour = Int where 1 <= it <= 12

test "hours book nothing" (picks: List<u8>, from: Hour, to: Hour, wording: u8, dash: u8) {
  hours = "{from}{pick_from(["-", " – ", " to "], dash)}{to}"
  for jumble in jumbles(picks.first_items(6)) + ["Hi"] {
    expect_held_up(
      "{jumble}. Thanks. {pick_from(hours_wordings, wording).replace("_", hours)}",
      hours,
    )
  }
}

const guest_wordings: List<Text> = [
  "Friday _",
  "5 _",
  "2 (_)",
  "Yes to 1. Saturday morning_",
  "2) _",
  "Yes to 1, _",
  "16 Jan _",
  "_ for Friday",
  "Yes to 1. Friday if needed _",
  "4 please. See you Saturday _",
]

test "a guest books nothing" (picks: List<u8>, count: Number, wording: u8, sign: u8) {
  guests = "{pick_from(["+", "+ ", " Plus "], sign)}{count}"
  for jumble in jumbles(picks.first_items(6)) + ["Hi"] {
    reply = "{jumble}. Thanks.\n{pick_from(guest_wordings, wording).replace("_", guests)}"
    expect_held_up(reply, guests.trim())
  }
}

const small_talk: List<Text> = [
  "I am on holiday",
  "i am ill",
  "I AM so tired",
  "as I am working",
  "here I am",
  "I am",
  "am I needed",
  "I'm at the dentist",
  "we are moving house",
  "good morning",
  "Sam says hi",
  "I may be late",
]

test "small talk mentions no shift" (picks: List<u8>, talk: u8, joint: u8) {
  for jumble in jumbles(picks.first_items(6)) + ["Hi"] {
    start = "{jumble} thanks{pick_from(joints, joint)}"
    reply = "{start}{pick_from(small_talk, talk)} zzz"
    marks = outcome(week(), reply)
    plain = outcome(week(), "{start}zzz")
    expect (reply, [0, 1, 2, 3, 4].filter(at => plain[at] == '-' and marks[at] != '-'))
      == (reply, [])
  }
}
