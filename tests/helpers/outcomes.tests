// Ways to sum up a reading, and to check one.

import /shifts { read_reply }
import /src/offer { Shift }
import /src/reading { Reading }
import ./samples {
  Slots, long_week, numbers_up_to, offer_of, sarah_and_dave, shift_on, week, with_lines,
}

pub fn reading_of(shifts: [Shift], reply: Str, people: [Text] = []) -> Reading {
  read_reply(shifts, reply, people) catch _ { panic("the offer is valid") }
}

// Has a mark for each shift, followed by the reason for each clause that was set aside. The marks
// are Y for accepted, N for declined, E for a choice ("either"), C for conditional, X for
// contradicted, ? for unclear and - for unanswered.
pub fn outcome(shifts: [Shift], reply: Str, people: [Text] = []) -> Text {
  reading = reading_of(shifts, reply, people)

  var text = ""
  for decision in reading.decisions {
    text.add(match decision.status {
      :accepted => "Y"
      :declined => "N"
      :choice => "E"
      :conditional => "C"
      :contradicted => "X"
      :unclear => "?"
      :unanswered => "-"
    })
  }

  for unclear in reading.set_aside { text.add(" {unclear.reason}") }
  text
}

// The outcomes on week() and long_week(), for tables of replies. Each is named for the days of its
// five shifts, so the name of a table says what its marks stand for.
pub fn thu_fri_thu_sat_sat(reply: Str) -> Text { outcome(week(), reply) }
pub fn tue_thu_fri_sat_sat(reply: Str) -> Text { outcome(long_week(), reply) }

pub fn to_one_shift(reply: Str) -> Text { outcome([shift_on(14, 9, 12)], reply) }

// The clauses that go to the coordinator, as they were written.
pub fn clauses_set_aside(shifts: [Shift], reply: Str, people: [Text] = []) -> List<Text> {
  reading_of(shifts, reply, people).set_aside.map(unclear => unclear.phrase)
}

// The outcome on the long week, and the clauses that were set aside. The reply has to be read the
// same with Sarah and Dave listed.
pub fn with_clauses(reply: Str) -> (Text, List<Text>) {
  expect reading_of(long_week(), reply, sarah_and_dave) == reading_of(long_week(), reply)
  (outcome(long_week(), reply), clauses_set_aside(long_week(), reply))
}

// The outcome on the long week, for a reply that has "<4>" for the offer's fourth line, and so on.
pub fn pasted(reply: Str) -> Text { outcome(long_week(), with_lines(long_week(), reply)) }

// What Sarah makes of Dave's reply to the long week. It's "held" if nothing is
// accepted or left to pick, and a clause was set aside. Otherwise it has the marks of `outcome`,
// and then the lists of choices.
pub fn verdict(reply: Str) -> Text {
  reading = reading_of(long_week(), reply, sarah_and_dave)
  marks = outcome(long_week(), reply, sarah_and_dave)
  if not reading.set_aside.is_empty() and not marks.has('Y') and not marks.has('E') {
    return "held"
  }

  marks + reading.choices.map(choice => " {choice}").join("")
}

pub fn needs_the_coordinator(reading: Reading) -> Bool {
  not reading.set_aside.is_empty()
    or reading.decisions.any(it => it.status is :conditional | :contradicted)
}

// Each has the accepted shifts, and one shift from each of the choices.
pub fn rosters(reading: Reading) -> List<List<Int>> {
  numbers = numbers_up_to(reading.decisions.size)

  var found: List<List<Int>> = [numbers.filter(it => reading.decisions[it - 1].status is :accepted)]
  for choice in reading.choices {
    found = found.flat_map(roster => choice.map(pick => roster + [pick]))
  }

  found
}

pub fn booked(shifts: [Shift], reply: Str) -> List<Int> {
  marks = outcome(shifts, reply)
  numbers_up_to(shifts.size).filter(number => marks[number - 1] == 'Y')
}

// Whatever else the reply says, nothing is booked or left to pick, and the coordinator gets these
// words.
pub fn expect_held_up(slots: Slots, reply: Str, words: Str) {
  for shifts in [long_week(), offer_of(slots)] { expect_held_up_in(shifts, reply, words) }
}

pub fn expect_held_up_in(shifts: [Shift], reply: Str, words: Str) {
  reading = reading_of(shifts, reply)
  is_set_aside = reading.set_aside.any(unclear => unclear.phrase.contains(words))
  is_booked = reading.decisions.any(decision => decision.status is :accepted)
  expect (reply, is_booked, reading.choices, is_set_aside) == (reply, false, [], true)
}

// Every shift that's accepted, or that the scheduler may pick, has to be one of these. The reply
// may always go to the coordinator.
pub fn expect_only(meant: [Int], shifts: [Shift], reply: Str) {
  reading = reading_of(shifts, reply)
  numbers = numbers_up_to(shifts.size)
  bookable = numbers.filter(it => reading.decisions[it - 1].status is :accepted | :choice)
  expect (reply, bookable.filter(it => not meant.has(it))) == (reply, [])
}

// The coordinator has to read the reply, and until then no shift is booked or turned down.
pub fn expect_undecided(shifts: [Shift], reply: Str) {
  reading = reading_of(shifts, reply)
  decided = reading.decisions.filter(it => it.status is not :unanswered | :unclear)
  expect (reply, decided, reading.set_aside.is_empty()) == (reply, [], false)
}
