// The text of an offer, and the offers that are refused.

import /shifts { read_reply, write_offer }
import /src/offer { Shift }
import ./helpers/samples { shift_on, week }

test "an offer numbers its shifts in the order given" {
  expect write_offer(week()) == """
    Can you help at the food bank?
    1) Thu 14 Jan 9am-12pm Sorting
    2) Fri 15 Jan 9am-12pm Packing
    3) Thu 14 Jan 5pm-8pm Front desk
    4) Sat 16 Jan 9am-12pm Deliveries
    5) Sat 16 Jan 2pm-5pm Deliveries
    Please reply with the numbers you can do.
    """
}

test "an offer of one shift asks for a yes or a no" {
  overnight = Shift { ..shift_on(17, 22, 0), end: 5 }
  expect write_offer([overnight]) == """
    Can you help at the food bank?
    1) Sun 17 Jan 10pm-12:05am
    Please reply yes or no.
    """
}

test "an offer that would mislead is refused" {
  expect write_offer([]) fails :no_shifts
  expect write_offer([shift_on(14, 9, 12), shift_on(14, 9, 9)]) fails :no_length(2)

  line_break = each("\n", "\r", "\u{2028}")
  expect write_offer([shift_on(14, 9, 12, "Van{line_break}2) Fri")]) fails :unprintable_task(1)
}

test "a task's other names are never shown" {
  named = week().map(shift => Shift { ..shift, other_names: ["driving", "", "  "] })
  expect write_offer(named) == write_offer(week())
  expect read_reply(named, "1, not 4") == read_reply(week(), "1, not 4")
}

test "another name that isn't one printable line is refused, as a task is" {
  name = each("van\n2) Fri", "\n", "van\u{2028}", "\u{202E}van")
  shifts = [shift_on(13, 9, 12), Shift { ..shift_on(14, 9, 12), other_names: ["driving", name] }]
  expect write_offer(shifts) fails :unprintable_task(2)
  expect read_reply(shifts, "1") fails :unprintable_task(2)
}

test "an overlap that the clock times hide is refused" {
  new_york = Shift { ..shift_on(14, 9, 12), start_offset: -5 * 3600, end_offset: -5 * 3600 }
  expect write_offer([
    shift_on(13, 9, 12),
    new_york,
    shift_on(15, 9, 12),
    shift_on(14, 16, 20),
  ]) fails :hidden_overlap(2, 4)

  // The first of these follows it, and the others overlap it on the clock.
  other = each(shift_on(14, 17, 20), shift_on(14, 9, 12), shift_on(14, 11, 15))
  expect write_offer([new_york, other]).lines().size == 4
}

test "a reply can't be read against a bad offer" { expect read_reply([], "yes") fails :no_shifts }
