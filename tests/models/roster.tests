// Plays the scheduler on drawn offers, and checks every roster that it could end up with.

import /shifts { read_reply }
import /tests/helpers/outcomes { booked, rosters }
import /tests/helpers/phrasing { jumbles, pick_number }
import /tests/helpers/samples { Number, Slots, offer_of, share_an_hour, week }

// A jumble by itself seldom books much, so it's also tried beside replies that do.
const offers: List<Text> = ["Hi", "Yes to all", "Yes to 1. Yes to 2 or 3", "1 or 2. 3 or 4"]

test "no roster has two shifts at once, or one shift twice" (slots: Slots, picks: List<u8>) {
  for jumble in jumbles(picks.first_items(6)) + ["Thanks"] {
    for offer in offers {
      reply = "{offer}. {jumble}"
      for roster in rosters(read_reply(offer_of(slots), reply)) {
        for at, number in roster {
          clashes = roster[..at].filter(it => share_an_hour(slots[it - 1], slots[number - 1]))
          expect (reply, number, clashes) == (reply, number, [])
        }
      }
    }
  }
}

// The next two tests do the same for drawn offers, and for the scheduler's picks.
test "a no, a condition or an either-or is never overridden" (picks: List<u8>, number: Number) {
  for jumble in jumbles(picks) {
    for objection in [
      "Not {number}",
      "{number} if needed",
      "Yes to {number} or 3",
      "Just kidding",
    ] {
      for reply in ["{jumble}. {objection}", "{objection}. {jumble}"] {
        expect (reply, booked(week(), reply).has(number)) == (reply, false)
      }
    }
  }
}

test "no roster has a shift that the reply objects to" (slots: Slots, picks: List<u8>, pick: u8) {
  number = pick_number(slots.size, pick)
  for jumble in jumbles(picks.first_items(6)) + ["Any", "Yes to all", "1 or {number}"] {
    for objection in [
      "Not {number}",
      "{number} if needed",
      "{number} is my birthday",
      "{number} is ok?",
      "Just kidding",
    ] {
      for reply in ["{jumble}. {objection}", "{objection}. {jumble}"] {
        is_booked = rosters(read_reply(offer_of(slots), reply)).any(roster => roster.has(number))
        expect (reply, is_booked) == (reply, false)
      }
    }
  }
}

const either_ors: List<Text> = [
  "Yes to A or B",
  "I can do A, or I can do B",
  "Yes to A and B, but not both",
]

test "no roster has both halves of an either-or" (slots: Slots, picks: List<u8>, a: u8, b: u8) {
  (first, second) = (pick_number(slots.size, a), pick_number(slots.size, b))
  if first == second { return }

  for jumble in jumbles(picks.first_items(6)) + ["Yes to all", "Yes to {second} or 1"] {
    for wording in either_ors {
      either_or = wording.replace("A", "{first}").replace("B", "{second}")
      for reply in ["{jumble}. {either_or}", "{either_or}. {jumble}"] {
        has_both = rosters(read_reply(offer_of(slots), reply))
          .any(roster => roster.has(first) and roster.has(second))
        expect (reply, has_both) == (reply, false)
      }
    }
  }
}
