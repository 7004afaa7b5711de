// Plays the scheduler on drawn offers, and checks every roster that it could end up with.

import /shifts { read_reply }
import /src/reading { Reading }
import /src/vocabulary { phrases }
import /tests/helpers/outcomes { outcome }
import /tests/helpers/phrasing { jumbles, pick_from, pick_number }
import /tests/helpers/samples { Slots, long_week, numbers_up_to, offer_of, share_an_hour }

// Each has the accepted shifts, and one shift from each of the choices.
fn rosters(reading: Reading) -> List<List<Int>> {
  numbers = numbers_up_to(reading.decisions.size)

  var found: List<List<Int>> = [numbers.filter(it => reading.decisions[it - 1].status is :accepted)]
  for choice in reading.choices {
    found = found.flat_map(roster => choice.map(pick => roster + [pick]))
  }

  found
}

// A jumble by itself seldom books much, so it's also tried beside replies that do.
const offers: List<Text> = ["Hi", "Yes to all", "Yes to 1. Yes to 2 or 3", "1 or 2. 3 or 4"]

test "no roster has two shifts at once, or one shift twice" (slots: Slots, picks: List<u8>) {
  for jumble in jumbles(picks.first_items(6)) + ["Thanks"] {
    for offer in offers {
      reply = "{offer}. {jumble}"
      for roster in rosters(read_reply(offer_of(slots), reply)) {
        for at, number in roster {
          clashes = roster[..at].filter(it => share_an_hour(slots[it - 1], slots[number - 1]))
          expect (reply, number, clashes) == (reply, number, [])
        }
      }
    }
  }
}

test "no roster has a shift that the reply objects to" (slots: Slots, picks: List<u8>, pick: u8) {
  number = pick_number(slots.size, pick)
  for jumble in jumbles(picks.first_items(6)) + ["Any", "Yes to all", "1 or {number}"] {
    for objection in [
      "Not {number}",
      "{number} if needed",
      "{number} is my birthday",
      "{number} is ok?",
      "Just kidding",
    ] {
      for reply in ["{jumble}. {objection}", "{objection}. {jumble}"] {
        is_booked = rosters(read_reply(offer_of(slots), reply)).any(roster => roster.has(number))
        expect (reply, is_booked) == (reply, false)
      }
    }
  }
}

const either_ors: List<Text> = [
  "Yes to A or B",
  "I can do A, or I can do B",
  "Yes to A and B, but not both",
]

test "no roster has both halves of an either-or" (slots: Slots, picks: List<u8>, a: u8, b: u8) {
  (first, second) = (pick_number(slots.size, a), pick_number(slots.size, b))
  if first == second { return }

  for jumble in jumbles(picks.first_items(6)) + ["Yes to all", "Yes to {second} or 1"] {
    for wording in either_ors {
      either_or = wording.replace("A", "{first}").replace("B", "{second}")
      for reply in ["{jumble}. {either_or}", "{either_or}. {jumble}"] {
        has_both = rosters(read_reply(offer_of(slots), reply))
          .any(roster => roster.has(first) and roster.has(second))
        expect (reply, has_both) == (reply, false)
      }
    }
  }
}

const pauses: List<Text> = [" ", " - ", ": ", " — ", " thanks ", " :( "]

test "no roster has two of the shifts after an any, whatever comes before it" (
  picks: List<u8>,
  wording: [u8; 2],
) {
  anys = phrases.filter_map((phrase, words) => if words is [:any_one] { copy phrase } else { none })
  any_one = pick_from(anys, wording[0])
  pause = pick_from(pauses, wording[1])

  openings: List<Text> = ["Not 3", "I can do 1", "1 and 2", "All but Friday", "No to the rest"]
  for opening in openings + jumbles(picks.first_items(5)) {
    for list in ["Saturday", "4 and 5", "the 16th"] {
      reply = "{opening}{pause}{any_one} {list} would be fine"
      has_both = rosters(read_reply(long_week(), reply)).any(it => it.has(4) and it.has(5))
      expect (reply, has_both) == (reply, false)
    }
  }
}

test "after a refusal, an any gives the choice that it gives after a comma" (
  slots: Slots,
  wording: [u8; 2],
) {
  refusals: List<Text> = [
    "Not 1",
    "Can't do Friday",
    "No Saturday morning",
    "I'm away Thursday and Friday",
    "Sorry I can't do 1, 2 or 3",
    "Neither 1 nor 2",
  ]

  refusal = pick_from(refusals, wording[0])
  pause = pick_from(pauses[..4], wording[1])
  for choice in [
    "any other day",
    "anything else",
    "one of the others",
    "any morning",
    "either Saturday shift",
    "any of 3, 4 and 5",
    "either Sunday or Thursday",
    "any time Saturday",
    "just one of the rest",
  ] {
    for ending in [" is fine", " 👍", " if needed", " except 4 works", " is no good", ""] {
      for shifts in [long_week(), offer_of(slots)] {
        reply = "{refusal}{pause}{choice}{ending}"
        expect (reply, outcome(shifts, reply))
          == (reply, outcome(shifts, "{refusal}, {choice}{ending}"))
      }
    }
  }
}
