// A clause with an unknown word holds up every yes, whichever shifts it seems to be about.

import /shifts { read_reply }
import ./helpers/outcomes { expect_held_up, outcome, tue_thu_fri_sat_sat, with_clauses }
import ./helpers/phrasing { joints, jumbles, pick_from }
import ./helpers/samples { Slots, offer_of, week }

test with_clauses {
  "Can't do Friday Satruday, the rest are fine" => ("????? unknown_words", ["Can't do Friday Satruday"])
  "Yes to 1, sorry, Friday is best"             => ("?-?-- unknown_words", ["Friday is best"])
  "Yes to 1, Saturday's scan will decide"       => ("?--?? unknown_words", ["Saturday's scan will decide"])
  "2 or 3. Saturday's scan will decide"         => ("-???? unknown_words", ["Saturday's scan will decide"])
  "Yes to 1, not 2. I am working Friday"        => ("?N?-- unknown_words", ["I am working Friday"])
}

// A clause of known words holds up only its own shifts.
test tue_thu_fri_sat_sat {
  "Yes to 1. Friday?"        => "Y-?-- question"
  "1 please. See you Friday" => "Y-?-- which_shift"
}

test "an unknown word always reaches the coordinator" (
  slots: Slots,
  before: List<u8>,
  after: List<u8>,
) {
  reply = "{jumbles(before).last() else ""} zzz {jumbles(after).get(4) else ""}"
  for shifts in [week(), offer_of(slots)] {
    expect read_reply(shifts, reply).set_aside.any(unclear => unclear.phrase.contains("zzz"))
  }
}

// The claims start from the clauses that were found, so this starts from the text.
test "an unknown word books nothing, wherever it stands" (slots: Slots, picks: List<u8>, pick: u8) {
  word = pick_from(["Satruday", "zzz", "is tricky", "Zoë", "🎂", "9ish", "to Bob"], pick)
  for jumble in jumbles(picks.first_items(6)) + ["not Friday and 2"] {
    for at, byte in "{jumble} ".bytes {
      if byte != ' ' { continue }
      for answer in ["Yes to 1", "1 or 2", "The rest are fine"] {
        expect_held_up(slots, "{answer}. {jumble[..at]} {word}{jumble[at..]}", word)
      }
    }
  }
}

const small_talk: List<Text> = [
  "I am on holiday",
  "i am ill",
  "I AM so tired",
  "as I am working",
  "here I am",
  "I am",
  "am I needed",
  "I'm at the dentist",
  "we are moving house",
  "good morning",
  "Sam says hi",
  "I may be late",
]

test "small talk mentions no shift" (slots: Slots, picks: List<u8>, talk: u8, joint: u8) {
  for shifts in [week(), offer_of(slots)] {
    for jumble in jumbles(picks.first_items(6)) + ["Hi"] {
      start = "{jumble} thanks{pick_from(joints, joint)}"
      reply = "{start}{pick_from(small_talk, talk)} zzz"
      marks = outcome(shifts, reply)
      plain = outcome(shifts, "{start}zzz")
      for at in 0..shifts.size {
        if plain[at] == '-' {
          expect (reply, at + 1, marks[at..at + 1]) == (reply, at + 1, "-")
        }
      }
    }
  }
}

test "any text at all is read, and quoted as it was written" (slots: Slots, reply: Text) {
  for shifts in [week(), offer_of(slots)] {
    expect read_reply(shifts, reply).set_aside.all(unclear => reply.contains(unclear.phrase))
  }
}
