// Checks the rules on jumbles of known words, against a sample week and a drawn offer.

import /shifts { read_reply }
import /src/offer { Shift }
import ./helpers/outcomes { outcome, reading_of }
import ./helpers/phrasing { jumbles, pick_from }
import ./helpers/samples { Slots, long_week, numbers_up_to, offer_of, week }

type Number = Int where 1 <= it <= 5

fn booked(shifts: [Shift], reply: Str) -> List<Int> {
  marks = outcome(shifts, reply)
  numbers_up_to(shifts.size).filter(number => marks[number - 1] == 'Y')
}

// roster.tests does the same for drawn offers, and for the scheduler's picks.
test "a no, a condition or an either-or is never overridden" (picks: List<u8>, number: Number) {
  for jumble in jumbles(picks) {
    for objection in [
      "Not {number}",
      "{number} if needed",
      "Yes to {number} or 3",
      "Just kidding",
    ] {
      for reply in ["{jumble}. {objection}", "{objection}. {jumble}"] {
        expect (reply, booked(week(), reply).has(number)) == (reply, false)
      }
    }
  }
}

test "an unknown word always reaches the coordinator" (
  slots: Slots,
  before: List<u8>,
  after: List<u8>,
) {
  reply = "{jumbles(before).last() else ""} zzz {jumbles(after).get(4) else ""}"
  for shifts in [week(), offer_of(slots)] {
    expect read_reply(shifts, reply).set_aside.any(unclear => unclear.phrase.contains("zzz"))
  }
}

fn told_booked(confirmation: Str) -> List<Int> {
  var listed = List<Int>(), is_under_heading = false
  for line in confirmation.lines() {
    if line.cut(')').0.to_int() is some(number) {
      if is_under_heading { listed.push(number) }
    } else {
      is_under_heading = line == "You're booked for:"
    }
  }

  listed
}

test "the confirmation books just the shifts that were accepted" (slots: Slots, picks: List<u8>) {
  for shifts in [week(), offer_of(slots)] {
    for reply in jumbles(picks) {
      listed = told_booked(read_reply(shifts, reply).confirmation)
      expect (reply, listed) == (reply, booked(shifts, reply))
    }
  }
}

test "a shift is in one of the choices exactly when its status is a choice" (
  slots: Slots,
  picks: List<u8>,
) {
  for shifts in [week(), offer_of(slots)] {
    for reply in jumbles(picks) {
      reading = read_reply(shifts, reply)
      for index, decision in reading.decisions {
        is_listed = reading.choices.any(choice => choice.has(index + 1))
        expect (reply, is_listed) == (reply, decision.status is :choice)
      }
    }
  }
}

test "any text at all is read, and quoted as it was written" (slots: Slots, reply: Text) {
  for shifts in [week(), offer_of(slots)] {
    expect read_reply(shifts, reply).set_aside.all(unclear => reply.contains(unclear.phrase))
  }
}

const goodbyes: List<Text> = [
  "see you", "See you on", "see you then", "see you all", "see you soon",
]

const goodbye_endings: List<Text> = [
  "",
  "Saturday",
  "Friday morning",
  "the 16th",
  "in the evening",
  "Thursday and Saturday",
  "Thursday, Saturday too",
  "weekdays but Friday",
  "Saturday 👍",
  "Saturday if needed",
  "shift 2",
]

const joints: List<Text> = [". ", ", ", " ", " and ", " but ", "\n"]

fn expect_within(shifts: [Shift], reply: Str, allowed: [Int]) {
  expect (reply, booked(shifts, reply).filter(number => not allowed.has(number))) == (reply, [])
}

// Two yeses that overlap are a choice. If a longer reply holds up one of them, the other stands.
fn freed(shifts: [Shift], reply: Str, longer: Str) -> List<Int> {
  (before, after) = (outcome(shifts, reply), outcome(shifts, longer))
  indexes = List.filled_by(shifts.size, index => index)
  held_up = indexes.filter(at => before[at] == 'E' and after[at] == '?')
  indexes
    .filter(at => before[at] == 'E' and held_up.any(other => shifts[other].overlaps(shifts[at])))
    .map(at => at + 1)
}

test "a goodbye never adds a booking" (
  slots: Slots,
  picks: List<u8>,
  opening: u8,
  ending: u8,
  joint: u8,
) {
  goodbye = "{pick_from(goodbyes, opening)} {pick_from(goodbye_endings, ending)}"
  for shifts in [week(), offer_of(slots)] {
    for jumble in jumbles(picks.first_items(8)) + ["Hi"] {
      start = "{jumble}{pick_from(joints, joint)}"

      // If it's set aside, a goodbye holds up as much as a question about its shifts.
      allowed = booked(shifts, start + "thanks") + booked(shifts, "{start}{goodbye}?")
      expect_within(shifts, start + goodbye, allowed)

      reply = "{goodbye}. Thanks.\n{jumble}"
      expect_within(shifts, reply, booked(shifts, jumble) + freed(shifts, jumble, reply))
    }
  }
}

// Whatever else the reply says, nothing is booked or left to pick, and the coordinator gets these
// words.
fn expect_held_up(slots: Slots, reply: Str, words: Str) {
  for shifts in [long_week(), offer_of(slots)] { expect_held_up_in(shifts, reply, words) }
}

fn expect_held_up_in(shifts: [Shift], reply: Str, words: Str) {
  reading = reading_of(shifts, reply)
  is_set_aside = reading.set_aside.any(unclear => unclear.phrase.contains(words))
  is_booked = reading.decisions.any(decision => decision.status is :accepted)
  expect (reply, is_booked, reading.choices, is_set_aside) == (reply, false, [], true)
}

// The claims start from the clauses that were found, so this starts from the text.
test "an unknown word books nothing, wherever it stands" (slots: Slots, picks: List<u8>, pick: u8) {
  word = pick_from(["Satruday", "zzz", "is tricky", "Zoë", "🎂", "9ish", "to Bob"], pick)
  for jumble in jumbles(picks.first_items(6)) + ["not Friday and 2"] {
    for at, byte in "{jumble} ".bytes {
      if byte != ' ' { continue }
      for answer in ["Yes to 1", "1 or 2", "The rest are fine"] {
        expect_held_up(slots, "{answer}. {jumble[..at]} {word}{jumble[at..]}", word)
      }
    }
  }
}

const hours_wordings: List<Text> = [
  "I can do _ on Saturday",
  "Friday is fine. Not _",
  "_ please. See you on the 16th",
  "_ works. No mornings",
  "Yes to _. 5 if it's the afternoon",
  "Saturday if I can do _",
  "Tuesday _?",
  "See you Saturday, _",
]

type Hour = Int where 1 <= it <= 12

test "hours book nothing, unless they're beside a day that has a shift at just those hours" (
  slots: Slots,
  picks: List<u8>,
  from: Hour,
  to: Hour,
  wording: u8,
  dash: u8,
) {
  hours = "{from}{pick_from(["-", " – ", " to "], dash)}{to}"
  frame = pick_from(hours_wordings, wording)
  for shifts in [long_week(), offer_of(slots)] {
    is_a_shift = shifts.any(shift => {
      is_beside_its_day = (shift.date.weekday() == 6 and frame.contains("_ on Saturday"))
        or (shift.date.weekday() == 2 and frame.contains("Tuesday _"))
      is_beside_its_day and shift.start / 60 % 12 == from % 12 and shift.end / 60 % 12 == to % 12
    })

    if is_a_shift { continue }
    for jumble in jumbles(picks.first_items(6)) + ["Hi"] {
      expect_held_up_in(shifts, "{jumble}. Thanks. {frame.replace("_", hours)}", hours)
    }
  }
}

const guest_wordings: List<Text> = [
  "Friday _",
  "5 _",
  "2 (_)",
  "Yes to 1. Saturday morning_",
  "2) _",
  "Yes to 1, _",
  "16 Jan _",
  "_ for Friday",
  "Yes to 1. Friday if needed _",
  "4 please. See you Saturday _",
]

test "a guest books nothing" (slots: Slots, picks: List<u8>, count: Number, wording: u8, sign: u8) {
  guests = "{pick_from(["+", "+ ", " Plus "], sign)}{count}"
  for jumble in jumbles(picks.first_items(6)) + ["Hi"] {
    reply = "{jumble}. Thanks.\n{pick_from(guest_wordings, wording).replace("_", guests)}"
    expect_held_up(slots, reply, guests.trim())
  }
}

const small_talk: List<Text> = [
  "I am on holiday",
  "i am ill",
  "I AM so tired",
  "as I am working",
  "here I am",
  "I am",
  "am I needed",
  "I'm at the dentist",
  "we are moving house",
  "good morning",
  "Sam says hi",
  "I may be late",
]

test "small talk mentions no shift" (slots: Slots, picks: List<u8>, talk: u8, joint: u8) {
  for shifts in [week(), offer_of(slots)] {
    for jumble in jumbles(picks.first_items(6)) + ["Hi"] {
      start = "{jumble} thanks{pick_from(joints, joint)}"
      reply = "{start}{pick_from(small_talk, talk)} zzz"
      marks = outcome(shifts, reply)
      plain = outcome(shifts, "{start}zzz")
      for at in 0..shifts.size {
        if plain[at] == '-' {
          expect (reply, at + 1, marks[at..at + 1]) == (reply, at + 1, "-")
        }
      }
    }
  }
}
