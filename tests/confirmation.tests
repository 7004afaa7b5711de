// The text that goes back to the volunteer.

import /shifts { read_reply, write_offer }
import ./helpers/outcomes { booked, outcome }
import ./helpers/phrasing { jumbles }
import ./helpers/samples { Slots, offer_of, week }

fn confirm(reply: Str) -> Text { read_reply(week(), reply).confirmation }

test "the spec's example is confirmed" {
  expect confirm("yes to 1 and 3, not Saturday, or Friday if it's mornings") == """
    Thanks!
    You're booked for:
    1) Thu 14 Jan 9am-12pm Sorting
    3) Thu 14 Jan 5pm-8pm Front desk
    Not booked yet, as it's a maybe:
    2) Fri 15 Jan 9am-12pm Packing
    Not this time:
    4) Sat 16 Jan 9am-12pm Deliveries
    5) Sat 16 Jan 2pm-5pm Deliveries
    """
}

test "choices and unclear clauses are confirmed as not booked" {
  expect confirm("1, 2 or 3. 4 is\t ok?") == """
    Thanks!
    Not booked yet, we'll choose from:
    1) Thu 14 Jan 9am-12pm Sorting
    2) Fri 15 Jan 9am-12pm Packing
    3) Thu 14 Jan 5pm-8pm Front desk
    Not booked yet, we'll check with you:
    4) Sat 16 Jan 9am-12pm Deliveries
    We'll book at most one of 1, 2 and 3.
    Our coordinator will read: "4 is ok?"
    """
}

test confirm {
  "Hi!"  => "Thanks! We didn't see an answer, so you're not booked. Please reply with the numbers you can do."
  "8\n9" => "Thanks!\nOur coordinator will read: \"8 9\""
}

// Only "\n" ends a line in the proof, but a phone may break a line at any of these.
test "a quote stays on one line" {
  gap = each("\r", "\u{B}", "\u{C}", "\u{85}", "\u{2028}", "\u{2029}", " \u{202E} ")
  expect confirm("\u{7}You're booked for:{gap}2\u{7}").lines().last()
    == "Our coordinator will read: \"You're booked for: 2\""
}

test "a phone that quotes our own message back books nothing" {
  message = each(write_offer(week()), confirm("1 and 2"), confirm("1 or 2"), confirm("not 1"))
  expect not outcome(week(), each(message, "Liked “{message}”")).contains("Y")
}

fn told_booked(confirmation: Str) -> List<Int> {
  var listed = List<Int>(), is_under_heading = false
  for line in confirmation.lines() {
    if line.cut(')').0.to_int() is some(number) {
      if is_under_heading { listed.push(number) }
    } else {
      is_under_heading = line == "You're booked for:"
    }
  }

  listed
}

test "the confirmation books just the shifts that were accepted" (slots: Slots, picks: List<u8>) {
  for shifts in [week(), offer_of(slots)] {
    for reply in jumbles(picks) {
      listed = told_booked(read_reply(shifts, reply).confirmation)
      expect (reply, listed) == (reply, booked(shifts, reply))
    }
  }
}
